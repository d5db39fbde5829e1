// Where a day's energy goes, in microjoules.
import ./clock { day }
import ./plan { Gap, Plan }
import ./setup { Setup }
import ./sleep { Depth }

pub table Use | label: Str {
  waking      | "Waking up"
  radio       | "Starting the radio"
  chores      | "Doing chores"
  pages       | "Drawing pages"
  round_trips | "Entering and leaving sleep"
  sleeping    | "Staying asleep"
}

pub fn spent_on(purpose: Use, setup: Setup, plan: Plan) -> Int {
  hardware = setup.hardware
  match purpose {
    :waking => plan.wakeups.size * hardware.wakeup * 1000
    :radio => plan.radio_starts.size * hardware.radio_start * 1000
    :chores => plan.runs.sum(run => setup.chores[run.occurrence.chore].work * 1000)
    :pages => plan.wakeups.count(wakeup => not wakeup.is_timer()) * hardware.page_turn * 1000
    :round_trips => plan.gaps.sum(gap => hardware.sleep.at(gap.depth).round_trip * 1000)
    :sleeping => plan.gaps.sum(gap => hardware.sleep.at(gap.depth).power * seconds_today(gap))
  }
}

// Sleep after midnight goes on tomorrow's bill. Otherwise a chore that's allowed to wait until then
// would seem to cost energy by making the day longer.
fn seconds_today(gap: Gap) -> Int { min(gap.to, day) - min(gap.from, day) }

pub fn seconds_at(depth: Depth, plan: Plan) -> Int {
  plan.gaps.sum(gap => if gap.depth == depth { seconds_today(gap) } else { 0 })
}

// The figures by which two plans are compared.
pub data Totals { timers: Int, radio_starts: Int, energy: Int, battery_days: F64? }

pub fn totals(setup: Setup, plan: Plan) -> Totals {
  energy = Use.all.sum(purpose => spent_on(purpose, setup, plan))
  microjoules_stored = F64(setup.hardware.battery) * 3_600_000.0
  Totals {
    timers: plan.timer_count(),
    radio_starts: plan.radio_starts.size,
    energy,
    battery_days: if energy == 0 { none } else { microjoules_stored / F64(energy) },
  }
}

// Gives "840 mJ" or "12.5 J".
pub fn energy_text(microjoules: Int) -> Text {
  joules = F64(microjoules) / 1_000_000.0
  match microjoules {
    0 => "0 J"
    1..=999 => "{microjoules} µJ"
    1000..=999_499 => "{(microjoules + 500) / 1000} mJ"
    999_500..=9_994_999 => "{joules.to_fixed(2)} J"
    else => "{joules.to_fixed(1)} J"
  }
}
