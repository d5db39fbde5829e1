import ./chores { Millijoules, Period, Slack }
import ./day { MilliwattHours }
import ./proposal { TargetDays }
import ./reading { Pace, Pages }
import ./sleep { Microwatts }

fn expect_ends(range: Range, fits: fn(Int) -> Bool) {
  expect [range.least - 1, range.least, range.most, range.most + 1].map(fits)
    == [false, true, true, false]
}

test "each range is the one that its field's type allows" {
  expect_ends(range_of<Period>, number => Period.of(number) is not none)
  expect_ends(range_of<Slack>, number => Slack.of(number) is not none)
  expect_ends(range_of<Millijoules>, number => Millijoules.of(number) is not none)
  expect_ends(range_of<MilliwattHours>, number => MilliwattHours.of(number) is not none)
  expect_ends(range_of<Microwatts>, number => Microwatts.of(number) is not none)
  expect_ends(range_of<Pages>, number => Pages.of(number) is not none)
  expect_ends(range_of<Pace>, number => Pace.of(number) is not none)
  expect_ends(range_of<TargetDays>, number => TargetDays.of(number) is not none)
}
