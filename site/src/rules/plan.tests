import ./sleep { SleepState }

// Doze pays after 10 s, suspend after 100 s and hibernate after 1,000 s.
const states = SleepStates {
  idle: SleepState { power: 10_000, round_trip: 0 },
  doze: SleepState { power: 4000, round_trip: 60 },
  suspend: SleepState { power: 1000, round_trip: 360 },
  hibernate: SleepState { power: 100, round_trip: 1260 },
}

fn daily(first_due: Int, slack: Int, needs_radio: Bool = false) -> Chore {
  Chore { name: "Chore", period: 1440, slack, first_due, needs_radio }
}

test "a chore takes the first wakeup in its window, but a radio chore takes the last" {
  plan = Plan([daily(0, 60), daily(0, 60, needs_radio: true), daily(20, 0)], [600], states)
  expect plan.wakeups.map(wakeup => wakeup.time) == [600, 1200]
  expect plan.runs.map(run => (Int(run.occurrence.chore), run.time))
    == [(2, 1200), (0, 600), (1, 1200)]
  expect plan.timer_count() == 1
}

test "a page turn splits a gap, and each part gets its own depth" {
  expect Plan([daily(20, 0)], [], states).gaps[0] == Gap { from: 0, to: 1200, depth: :hibernate }
  expect Plan([daily(20, 0)], [1150], states).gaps == [
    Gap { from: 0, to: 1150, depth: :hibernate },
    Gap { from: 1150, to: 1200, depth: :doze },
    Gap { from: 1200, to: day, depth: :hibernate },
  ]
}

test "midnight isn't a deadline" {
  plan = Plan([daily(1439, 1439)], [], states)
  expect plan.wakeups.map(wakeup => wakeup.time) == [2878 * 60]
  expect plan.end() == 2878 * 60
}

test "a day with nothing in it is one long sleep" {
  expect Plan([], [], states).gaps == [Gap { from: 0, to: day, depth: :hibernate }]
}
