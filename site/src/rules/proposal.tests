import ./changes { Setting }
import ./examples { Example }
import ./samples { day_of }
import ./search { LimitedSketch, plain_suggestions, ranking_of }
import ./sleep { SleepState }

fn proposal_for(day: Day, target: TargetDays) -> Proposal {
  var proposal = Proposal(day, target)
  while proposal.outcome() is none { proposal.extend(ranking_of(proposal.day)) }
  proposal
}

test "targets for the commuter's day" {
  (target, outcome, count) = each(
    (30, Outcome.already_met, 0),
    (32, Outcome.already_met, 0),
    (33, Outcome.reached, 1),
    (40, Outcome.reached, 2),
    (42, Outcome.reached, 3),
    (45, Outcome.missed, 3),
    (10_000, Outcome.missed, 3),
  )

  proposal = proposal_for(Example.commuter.day(), target)
  expect proposal.outcome() == outcome
  expect proposal.steps.map(it => (Int(it.change.chore), it.change.setting, it.change.value))
    == [(0, Setting.slack, 8), (6, Setting.slack, 28), (0, Setting.first_due, 6)][..count]
}

// Hibernating all day takes 34.56 J, so with 1.44 J to get there, 100 mWh lasts exactly 10 days.
test "a life of exactly the target meets it, and one that only rounds to it doesn't" {
  var day = day_of([])
  (day.hardware.battery, day.hardware.sleep.hibernate.round_trip) = (100, 1440)
  expect proposal_for(day, 10).outcome() == :already_met
  day.hardware.sleep.hibernate.round_trip = 1441
  expect energy.days_text(totals_of(day)) == "10.0 days"
  expect proposal_for(day, 10).outcome() == :missed
}

test "a device that spends nothing meets any target" {
  var day = day_of([])
  day.hardware.sleep.doze.round_trip = 0
  day.hardware.sleep.suspend.round_trip = 0
  day.hardware.sleep.hibernate = SleepState { power: 0, round_trip: 0 }
  expect proposal_for(day, 10_000).outcome() == :already_met
}

type ExtraDays = Int where 0 <= it <= 40

// The target is near the day's own life, so that each outcome is likely.
test "a proposal takes a plain search's top suggestion until it's there or there's none" (
  sketch: LimitedSketch,
  extra: ExtraDays,
) {
  set_time_limit(120s)
  var day = sketch.day()
  target = life_of(day).to_int_clamped(1, 9000) + extra
  proposal = proposal_for(day, target)
  var days = List<Day>()
  while life_of(day) < F64(target) {
    day = (plain_suggestions(day).first() else break).0
    days.push(day)
  }

  expect proposal.steps.map(step => step.day) == days and proposal.day == day
  expect (proposal.outcome() == :missed) == (life_of(day) < F64(target))
}

fn life_of(day: Day) -> F64 { energy.totals(day, day.plan()).battery_days else 1e9 }
