// The day's four main figures, each beside what it would be without sharing.
import ../bench
import ../rules/energy { Totals, days_text, energy_text }

table Figure | label: Str {
  timers     | "Timer wakeups"
  radio      | "Radio starts"
  energy     | "Energy a day"
  battery    | "Battery life"
}

data Shift { text: Text, is_better: Bool }

fn Figure.text(self, totals: Totals) -> Text {
  match self {
    :timers => totals.timers.with_commas()
    :radio => totals.radio_starts.with_commas()
    :energy => energy_text(totals.energy)
    :battery => days_text(totals)
  }
}

// How a figure has moved, or none if that's too little to show.
fn Figure.shift(self, before: Totals, after: Totals) -> Shift? {
  match self {
    :timers => cost_shift(after.timers - before.timers, size => size.with_commas())
    :radio => cost_shift(after.radio_starts - before.radio_starts, size => size.with_commas())
    :energy => cost_shift(after.energy - before.energy, size => energy_text(size))
    :battery => {
      gain = (try after.battery_days) - (try before.battery_days)
      if gain.abs() < 0.05 { return none }
      Shift { text: "{sign(gain > 0.0)}{gain.abs().to_fixed(1)}", is_better: gain > 0.0 }
    }
  }
}

fn cost_shift(rise: Int, format: fn(Int) -> Text) -> Shift? {
  if rise == 0 { return none }
  Shift { text: "{sign(rise > 0)}{format(rise.abs())}", is_better: rise < 0 }
}

fn sign(is_rise: Bool) -> Str {
  if is_rise { "+" } else { "−" }
}

pub view Scoreboard() {
  <dl class="scoreboard">
    for figure in Figure.all {
      <div>
        <dt>{figure.label}</dt>
        <dd class="now">
          <strong>{figure.text(bench.totals)}</strong>
          if bench.earlier_totals is some(before)
              and figure.shift(before, bench.totals) is some(shift) {
            <span
              class="shift badge {if shift.is_better { "success" } else { "danger" }}"
              tabindex="0"
              data-tip="The effect of your last change"
            >
              {shift.text}
            </span>
          }
        </dd>
        <dd class="unshared">"{figure.text(bench.punctual_totals)} if none ran late"</dd>
      </div>
    }
  </dl>
}
