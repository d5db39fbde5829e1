import ./examples { Example }
import ./samples { small_day }

test "a time leads to the nearest wakeup" {
  plan = small_day.plan()
  expect [0, 4200, 5700, 5701, 32_730, 86_400].map(time => step_near(plan, time))
    == [1, 1, 1, 2, 4, 6]
}

expect step_near(Example.blank.setup().plan(), 4200) == 0
