// The day's four main figures, each beside what it would be without sharing.
import ../bench
import ../rules/energy { Totals, energy_text }

table Figure | label: Str {
  timers     | "Timer wakeups"
  radio      | "Radio starts"
  energy     | "Energy a day"
  battery    | "Battery life"
}

fn Figure.text(self, totals: Totals) -> Text {
  match self {
    :timers => totals.timers.with_commas()
    :radio => totals.radio_starts.with_commas()
    :energy => energy_text(totals.energy)
    :battery => totals.battery_days.map(days => "{days.to_fixed(1)} days") else "no limit"
  }
}

pub view Scoreboard() {
  <dl class="scoreboard">
    for figure in Figure.all {
      <div>
        <dt>{figure.label}</dt>
        <dd class="now"><strong>{figure.text(bench.totals)}</strong></dd>
        <dd class="unshared">"{figure.text(bench.punctual_totals)} if none ran late"</dd>
      </div>
    }
  </dl>
}
