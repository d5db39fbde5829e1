import ./examples { Example }
import ./samples { small_day }

test "a time leads to the nearest wakeup" {
  plan = small_day.plan()
  expect [0, 4200, 5700, 5701, 32_730, 86_400].map(time => step_near(plan, time))
    == [1, 1, 1, 2, 4, 6]
}

expect step_near(Example.blank.setup().plan(), 4200) == 0

test "at the first wakeup, the clock forces it, the log joins and the sync waits for the radio" {
  plan = small_day.plan()
  expect plan.runs.map(run => small_day.chores[run.occurrence.chore].name)
    == ["Clock", "Log", "Mail", "Sync", "Clock", "Clock"]
  expect List.filled_by(6, i => standing(plan, i, 1).name)
    == ["forcing", "joining", "ahead", "waiting", "ahead", "ahead"]
  expect List.filled_by(6, i => standing(plan, i, 3).name)
    == ["done", "done", "done", "done", "joining", "ahead"]
}
