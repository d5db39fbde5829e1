// What the forms' whole-number fields take, to tell someone who has typed something else.
import ./chores { Millijoules, Period, Slack }
import ./proposal { Days }
import ./reading { Pace, Pages }
import ./setup { MilliwattHours }
import ./sleep { Microwatts }

pub table Whole   | least: Int | most: Int {
  period          | 1          | 1440
  slack           | 0          | 1439
  millijoules     | 0          | 1_000_000
  milliwatt_hours | 1          | 1_000_000
  microwatts      | 0          | 10_000_000
  pages           | 1          | 500
  pace            | 1          | 3600
  days            | 1          | 10_000
}

pub fn wanted_in(field: Str, kind: Whole) -> Text {
  "“{field}” takes a whole number from {kind.least} to {kind.most.with_commas()}."
}

test "each range is the one that its field's type allows" {
  kind = each(Whole.all)
  number = each(kind.least - 1, kind.least, kind.most, kind.most + 1)
  fits = match kind {
    :period => Period.of(number) is not none
    :slack => Slack.of(number) is not none
    :millijoules => Millijoules.of(number) is not none
    :milliwatt_hours => MilliwattHours.of(number) is not none
    :microwatts => Microwatts.of(number) is not none
    :pages => Pages.of(number) is not none
    :pace => Pace.of(number) is not none
    :days => Days.of(number) is not none
  }

  expect fits == (kind.least <= number <= kind.most)
}
