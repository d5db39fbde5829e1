import ./device { Sketch }
import ./examples { Example }
import ./samples { small_day }

// With 5 minutes, the clock reaches the page turn at 09:05. With an hour, it and Mail could share,
// but the log's deadline at 01:30 would then need a wakeup, so there's no more to gain.
test "a chore gains when its window reaches a wakeup that's needed anyway" {
  expect levels(small_day, 1) == [Level { slack: 0, timers: 4 }, Level { slack: 5, timers: 3 }]
}

// The sync is due at 01:05, which is already in the clock's window and the log's.
expect levels(small_day, 2) == [Level { slack: 0, timers: 3 }]

test "the levels agree with a whole plan for every slack" {
  day = Example.commuter.day()
  for chore in [0, 1, 5] {
    found = levels(day, chore)
    for slack in 0..day.chores[chore].period {
      level = found.last_where(it => it.slack <= slack) else panic("the first level is at 0")
      expect level.timers == day.with_slack(chore, slack).plan().timer_count()
    }
  }
}

test "on any day, each level begins just where a whole plan has fewer timers" (sketch: Sketch) {
  day = sketch.day()
  for chore in 0..day.chores.size {
    found = levels(day, chore)
    expect found[0].slack == 0
    for i, level in found {
      end = found.get(i + 1)?.slack else day.chores[chore].period
      expect day.with_slack(chore, level.slack).plan().timer_count() == level.timers
      expect day.with_slack(chore, end - 1).plan().timer_count() == level.timers
    }
  }
}
