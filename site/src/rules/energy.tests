import ./chores { Chore }
import ./day { Hardware }
import ./device { Sketch, live_through }
import ./examples { Example }
import ./samples { late_day, small_day, with_page_sleep }
import ./sleep { PageSleep, SleepState }

test "each use of a small day's energy" {
  plan = small_day.plan()
  expect Use.all.map(purpose => spent_on(purpose, small_day, plan)) == [
    6 * 200_000,
    5_000_000,
    70_000 + 3 * 10_000 + 900_000 + 500_000,
    3 * 300_000,
    5 * 1_260_000 + 2 * 60_000,
    86_340 * 100 + 60 * 4000,
  ]
  expect Depth.all.map(depth => seconds_at(depth, plan)) == [0, 60, 0, 86_340]

  found = totals(small_day, plan)
  expect (found.timers, found.radio_starts, found.energy) == (3, 1, 23_894_000)
  expect found.battery_days?.to_fixed(1) == "150.7"
}

test "without sharing, each occurrence has its own wakeup" {
  punctual = small_day.punctual()
  found = totals(punctual, punctual.plan())
  expect (found.timers, found.radio_starts) == (6, 2)
}

test "sleep after midnight isn't charged to the day" {
  late = Day {
    ..small_day,
    spells: [],
    chores: [Chore { name: "Late", period: 1440, slack: 600, first_due: 1380 }],
  }

  expect spent_on(:sleeping, late, late.plan()) == 86_400 * 100
}

// With 30 minutes more for the backup, the last gap is 40 minutes of hibernation, 10 of them today.
test "a wakeup, a radio start and chores at midnight or after it are on today's bill" {
  for (day, wakes_at, round_trips, sleeping) in [
    (late_day, 86_400, 1_260_000 + 360_000, 85_800 * 100 + 600 * 1000),
    (late_day.with_slack(0, 35), 88_200, 2 * 1_260_000, 86_400 * 100),
  ] {
    plan = day.plan()
    expect plan.wakeups.map(wakeup => wakeup.time) == [85_800, wakes_at]
    expect Use.all.map(purpose => spent_on(purpose, day, plan))
      == [2 * 200_000, 5_000_000, 980_000, 300_000, round_trips, sleeping]
    found = totals(day, plan)
    expect (found.timers, found.radio_starts) == (1, 1)
  }
}

test "a device that spends nothing has no limit to its battery life" {
  free = SleepState { power: 0, round_trip: 0 }
  sleep = SleepStates {
    ..small_day.hardware.sleep,
    doze: SleepState { power: 2, round_trip: 0 },
    suspend: SleepState { power: 1, round_trip: 0 },
    hibernate: free,
  }

  blank = Day { chores: [], spells: [], hardware: Hardware { ..small_day.hardware, sleep } }
  expect totals(blank, blank.plan())
    == Totals { timers: 0, radio_starts: 0, energy: 0, battery_days: none }
}

// What a meter on the simulated device reads: each use in the bill's order, and the seconds at each
// depth.
data Meter { uses: List<Int>, seconds: List<Int> }

// The depth that the firmware asks for from one wakeup until the next, if it asks for one.
fn fixed_depth(day: Day, now: Int, until: Int) -> Int? {
  for spell in day.spells {
    for page in 1..spell.pages {
      turned_at = spell.start + page * spell.pace
      if turned_at - spell.pace <= now and until <= turned_at {
        return ["Idle", "Doze", "Suspend"].find(day.hardware.between_pages.label)
      }
    }
  }

  none
}

fn metered(day: Day) -> Meter {
  (costs, diary) = (day.hardware, live_through(day))
  states = [costs.sleep.idle, costs.sleep.doze, costs.sleep.suspend, costs.sleep.hibernate]
  var uses = List.filled(6, 0), seconds = List.filled(4, 0), now = 0
  for waking in diary {
    uses[0] += costs.wakeup * 1000
    if waking.radio_for is not none { uses[1] += costs.radio_start * 1000 }
    for job in waking.served { uses[2] += day.chores[job.chore].work * 1000 }
    if waking.timer_for is none { uses[3] += costs.page_turn * 1000 }
  }

  for until in diary.map(waking => waking.time) + [86_400] {
    if until <= now { continue }
    prices = states.map(state => state.round_trip * 1000 + state.power * (until - now))
    var depth = fixed_depth(day, now, until) else 3

    // A depth is given up unless it beats every lighter one.
    while prices[..depth].any(price => price <= prices[depth]) { depth -= 1 }
    uses[4] += states[depth].round_trip * 1000
    for second in now..until {
      if second >= 86_400 { break }
      uses[5] += states[depth].power
      seconds[depth] += 1
    }

    now = until
  }

  Meter { uses, seconds }
}

fn expect_bill_as_metered(day: Day) {
  (plan, meter) = (day.plan(), metered(day))
  expect Use.all.map(purpose => spent_on(purpose, day, plan)) == meter.uses
  expect Depth.all.map(depth => seconds_at(depth, plan)) == meter.seconds

  found = totals(day, plan)
  expect found.energy == meter.uses.sum()
  if found.battery_days is some(days) {
    milliwatt_hours_a_day = F64(meter.uses.sum()) / 1000.0 / 3600.0
    expect (days * milliwatt_hours_a_day / F64(day.hardware.battery) - 1.0).abs() < 1e-12
  }
}

test "the bill is what a meter on a simulated device reads" (sketch: Sketch) {
  expect_bill_as_metered(sketch.day())
}

test "so is each example's, on each setting" {
  expect_bill_as_metered(with_page_sleep(each(Example.all).day(), each(PageSleep.all)))
}

expect [0, 999, 1500, 999_499, 999_500, 9_995_000].map(energy_text)
  == ["0 J", "999 µJ", "2 mJ", "999 mJ", "1.00 J", "10.0 J"]
