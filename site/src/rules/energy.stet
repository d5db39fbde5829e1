// Where a day's energy goes, in microjoules.
import ./chores { Chore }
import ./clock { seconds_in_day }
import ./day { Day }
import ./plan { Gap, Plan, Run }
import ./reading { page_turns }
import ./sleep { Depth, SleepStates }

part proofs/energy

pub table Use | label: Str {
  waking      | "Waking up"
  radio       | "Starting the radio"
  chores      | "Doing chores"
  pages       | "Drawing pages"
  round_trips | "Entering and leaving sleep"
  sleeping    | "Staying asleep"
}

// What each line of the bill should say. Every wakeup, radio start, chore, page and round trip is
// paid for once, even after midnight, but only today's seconds of sleep are.
spec fn owed_for(purpose: Use, day: Day, plan: Plan) -> Int {
  (hardware, pages) = (day.hardware, page_turns(day.spells).size)
  match purpose {
    :waking => (plan.timer_count() + pages) * hardware.wakeup * 1000
    :radio => plan.radio_starts.size * hardware.radio_start * 1000
    :chores => day.chores.sum(chore => chore.times_due() * chore.work) * 1000
    :pages => pages * hardware.page_turn * 1000
    :round_trips => round_trips_owed(plan.gaps, hardware.sleep)
    :sleeping => sleep_owed(plan.gaps, hardware.sleep)
  }
}

spec fn round_trips_owed(gaps: [Gap], states: SleepStates) -> Int {
  gaps.count(gap => gap.depth == :doze) * states.doze.round_trip * 1000
    + gaps.count(gap => gap.depth == :suspend) * states.suspend.round_trip * 1000
    + gaps.count(gap => gap.depth == :hibernate) * states.hibernate.round_trip * 1000
}

spec fn sleep_owed(gaps: [Gap], states: SleepStates) -> Int {
  time_at(:idle, gaps) * states.idle.power
    + time_at(:doze, gaps) * states.doze.power
    + time_at(:suspend, gaps) * states.suspend.power
    + time_at(:hibernate, gaps) * states.hibernate.power
}

// The seconds before midnight that are spent at a depth.
spec fn time_at(depth: Depth, gaps: [Gap]) -> Int {
  gaps.sum(gap => if gap.depth == depth { max(0, min(gap.to, 86_400) - gap.from) } else { 0 })
}

pub fn spent_on(purpose: Use, day: Day, plan: Plan) -> Int {
  claim if day.has_plan(plan) { result == owed_for(purpose, day, plan) }

  proof round_trips_by_depth(plan.gaps, day.hardware.sleep)
  proof sleep_by_depth(plan.gaps, day.hardware.sleep)
  proof if day.has_plan(plan) { work_by_chore(plan.runs, day.chores, day.chores.size) }

  hardware = day.hardware
  match purpose {
    :waking => plan.wakeups.size * hardware.wakeup * 1000
    :radio => plan.radio_starts.size * hardware.radio_start * 1000
    :chores => plan.runs.sum(run => day.chores[run.occurrence.chore].work * 1000)
    :pages => plan.wakeups.count(wakeup => not wakeup.is_timer()) * hardware.page_turn * 1000
    :round_trips => plan.gaps.sum(gap => hardware.sleep.at(gap.depth).round_trip * 1000)
    :sleeping => plan.gaps.sum(gap => hardware.sleep.at(gap.depth).power * seconds_today(gap))
  }
}

// Sleep after midnight goes on tomorrow's bill. Otherwise a chore that's allowed to wait until then
// would seem to cost energy by making the day longer.
fn seconds_today(gap: Gap) -> Int { min(gap.to, seconds_in_day) - min(gap.from, seconds_in_day) }

pub fn seconds_at(depth: Depth, plan: Plan) -> Int {
  claim result == time_at(depth, plan.gaps)

  plan.gaps.sum(gap => if gap.depth == depth { seconds_today(gap) } else { 0 })
}

// Each second of the day is spent at just one depth, however far past midnight the plan runs.
pub proof fn depths_fill_the_day(plan: Plan) {
  claim Depth.all.sum(depth => time_at(depth, plan.gaps)) == 86_400

  gaps_fill_the_time(plan.gaps)
}

// The bill for sleep is never more than idling to the end of the plan would cost.
pub proof fn billed_sleep_beats_idling(day: Day, plan: Plan) {
  require day.has_plan(plan)
  claim owed_for(:round_trips, day, plan) + owed_for(:sleeping, day, plan)
    <= day.hardware.sleep.idle.power * plan.end()

  round_trips_by_depth(plan.gaps, day.hardware.sleep)
  sleep_by_depth(plan.gaps, day.hardware.sleep)
  gaps_beat_idling(plan.gaps, day.hardware.sleep)
}

// The figures by which two plans are compared.
pub data Totals { timers: Int, radio_starts: Int, energy: Int, battery_days: F64? }

pub fn totals(day: Day, plan: Plan) -> Totals {
  claim result.timers == plan.timer_count() and result.radio_starts == plan.radio_starts.size
  claim if day.has_plan(plan) {
    result.energy == Use.all.sum(purpose => owed_for(purpose, day, plan))
  }

  claim (result.battery_days is none) == (result.energy == 0)

  energy = Use.all.sum(purpose => spent_on(purpose, day, plan))
  microjoules_stored = F64(day.hardware.battery) * 3_600_000.0
  Totals {
    timers: plan.timer_count(),
    radio_starts: plan.radio_starts.size,
    energy,
    battery_days: if energy == 0 { none } else { microjoules_stored / F64(energy) },
  }
}

pub fn days_text(figures: Totals) -> Text {
  figures.battery_days.map(days => "{days.to_fixed(1)} days") else "no limit"
}

// Gives "840 mJ" or "12.5 J".
pub fn energy_text(microjoules: Int) -> Text {
  joules = F64(microjoules) / 1_000_000.0
  match microjoules {
    0 => "0 J"
    1..=999 => "{microjoules} µJ"
    1000..=999_499 => "{(microjoules + 500) / 1000} mJ"
    999_500..=9_994_999 => "{joules.to_fixed(2)} J"
    else => "{joules.to_fixed(1)} J"
  }
}
