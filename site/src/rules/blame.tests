import ./examples { Example }
import ./samples { small_day }

// Without the clock, the log would need a wakeup at 01:30. Without the mail, the sync would join
// the clock at 01:10.
test "a chore may force more wakeups than its removal would save" {
  expect blame_each(small_day, small_day.plan()) == [
    Blame { runs: 1, forced: 0, radio_starts: 0, avoidable: 0 },
    Blame { runs: 3, forced: 2, radio_starts: 0, avoidable: 1 },
    Blame { runs: 1, forced: 0, radio_starts: 0, avoidable: 0 },
    Blame { runs: 1, forced: 1, radio_starts: 1, avoidable: 1 },
  ]
}

test "each wakeup and radio start is blamed on just one chore" (example: Example) {
  plan = example.setup().plan()
  blames = blame_each(example.setup(), plan)
  expect blames.sum(blame => blame.forced) == plan.timer_count()
  expect blames.sum(blame => blame.radio_starts) == plan.radio_starts.size
  expect blames.all(blame => 0 <= blame.avoidable <= blame.forced)
}
