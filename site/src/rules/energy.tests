import ./chores { Chore }
import ./samples { small_day }

test "each use of a small day's energy" {
  plan = small_day.plan()
  expect Use.all.map(purpose => spent_on(purpose, small_day, plan)) == [
    6 * 200_000,
    5_000_000,
    70_000 + 3 * 10_000 + 900_000 + 500_000,
    3 * 300_000,
    5 * 1_260_000 + 2 * 60_000,
    86_340 * 100 + 60 * 4000,
  ]
  expect Depth.all.map(depth => seconds_at(depth, plan)) == [0, 60, 0, 86_340]

  found = totals(small_day, plan)
  expect (found.timers, found.radio_starts, found.energy) == (3, 1, 23_894_000)
  expect found.battery_days?.to_fixed(1) == "150.7"
}

test "without sharing, each occurrence has its own wakeup" {
  punctual = small_day.punctual()
  found = totals(punctual, punctual.plan())
  expect (found.timers, found.radio_starts) == (6, 2)
}

test "sleep after midnight isn't charged to the day" {
  late = Setup {
    ..small_day,
    sittings: [],
    chores: [Chore { name: "Late", period: 1440, slack: 600, first_due: 1380 }],
  }

  expect spent_on(:sleeping, late, late.plan()) == 86_400 * 100
}

expect [0, 999, 1500, 999_499, 999_500, 9_995_000].map(energy_text)
  == ["0 J", "999 µJ", "2 mJ", "999 mJ", "1.00 J", "10.0 J"]
