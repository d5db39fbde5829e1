import ./device { Sketch, live_through }
import ./edits { without_chore }
import ./examples { Example }
import ./samples { late_day, small_day }

// Without the clock, the log would need a wakeup at 01:30. Without the mail, the sync would join
// the clock at 01:10.
test "a chore may force more wakeups than its removal would save" {
  expect blame_each(small_day, small_day.plan()) == [
    Blame { runs: 1, forced: 0, radio_starts: 0, avoidable: 0 },
    Blame { runs: 3, forced: 2, radio_starts: 0, avoidable: 1 },
    Blame { runs: 1, forced: 0, radio_starts: 0, avoidable: 0 },
    Blame { runs: 1, forced: 1, radio_starts: 1, avoidable: 1 },
  ]
}

test "each wakeup and radio start is blamed on just one chore" (example: Example) {
  plan = example.day().plan()
  blames = blame_each(example.day(), plan)
  expect blames.sum(blame => blame.forced) == plan.timer_count()
  expect blames.sum(blame => blame.radio_starts) == plan.radio_starts.size
  expect blames.all(blame => 0 <= blame.avoidable <= blame.forced)
}

test "of two chores with the same window, the one that was added first takes the blame" {
  first = Chore { name: "Zed", period: 720, slack: 10, needs_radio: true }
  twins = Day { ..small_day, chores: [first, Chore { ..first, name: "Abe" }] }
  expect blame_each(twins, twins.plan()) == [
    Blame { runs: 2, forced: 2, radio_starts: 2, avoidable: 0 },
    Blame { runs: 2, forced: 0, radio_starts: 0, avoidable: 0 },
  ]
}

test "a wakeup and a radio start at midnight are blamed too" {
  expect blame_each(late_day, late_day.plan()) == [
    Blame { runs: 1, forced: 1, radio_starts: 0, avoidable: 0 },
    Blame { runs: 1, forced: 0, radio_starts: 0, avoidable: 0 },
    Blame { runs: 1, forced: 0, radio_starts: 1, avoidable: 0 },
  ]
}

test "each chore's figures are a simulated device's, run with it and without it" (sketch: Sketch) {
  day = sketch.day()
  diary = live_through(day)
  expected = List.filled_by(day.chores.size, chore => Blame {
    runs: diary.sum(waking => waking.served.count(job => job.chore == chore)),
    forced: diary.count(waking => waking.timer_for?.chore == chore),
    radio_starts: diary.count(waking => waking.radio_for?.chore == chore),
    avoidable: diary.size - live_through(without_chore(day, day.chores[chore].name)).size,
  })

  expect blame_each(day, day.plan()) == expected
}
