// Where the day's energy goes, and how its hours are shared among the depths of sleep.
import icons { Icon }
import ../bench
import ../rules/clock { length_text, seconds_in_day }
import ../rules/energy { Use, energy_text, seconds_at, spent_on }
import ../rules/sleep { Depth }
import ./hardware_dialog { HardwareDialog }

pub view EnergyBill() {
  var is_editing = false

  <section class="sheet bill" id="bill">
    <div class="spread">
      <h2>"Energy"</h2>
      <button on.click={@is_editing = true}><Icon name={icons.battery_medium}/>"Edit costs"</button>
    </div>
    <ul class="uses">
      for purpose in Use.all {
        spent = spent_on(purpose, bench.current, bench.plan)
        <Share
          label={purpose.label}
          amount={energy_text(spent)}
          part={spent}
          whole={bench.totals.energy}
        />
      }
    </ul>
    <h2>"Time asleep"</h2>
    <ul class="depths">
      for depth in Depth.all {
        seconds = seconds_at(depth, bench.plan)
        <Share
          class="depth-{depth.name}"
          label={depth.label}
          amount={length_text(seconds)}
          part={seconds}
          whole={seconds_in_day}
        />
      }
    </ul>
    if @is_editing { <HardwareDialog on.close={@is_editing = false}/> }
  </section>
}

view Share(label: Str, amount: Str, part: Int, whole: Int, ...li) {
  <li ...>
    <span>{label}</span>
    <span>" {amount}"</span>
    <svg aria-hidden="true">
      <rect height="100%" width="{(F64(part) * 100.0 / F64(max(1, whole))).to_fixed(1)}%"/>
    </svg>
  </li>
}
