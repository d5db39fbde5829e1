// What the gap after the present step would cost at each depth, and so why one was chosen.
import ../bench
import ../player
import ../rules/clock { length_text }
import ../rules/energy { energy_text }
import ../rules/reading { is_between_pages }
import ../rules/sleep { Depth }

live gap = bench.plan.gaps[player.step]
live states = bench.current.hardware.sleep
live setting = bench.current.hardware.between_pages

fn cost_at(depth: Depth) -> Int { @states.cost(depth, @gap.length()) }

// Idling through a long gap costs so much that it would flatten the other bars, so they're cut off
// at a few times the best.
live full_bar = min(Depth.all.map(depth => cost_at(depth)).max() else 0, 3 * cost_at(@gap.depth))

fn bar_percent(microjoules: Int) -> F64 {
  min(100.0, F64(microjoules) * 100.0 / F64(max(1, @full_bar)))
}

pub view SleepChoice() {
  live is_last = player.step == player.last_step
  live follows_setting =
    @setting != :automatic and is_between_pages(bench.current.spells, @gap.from, @gap.to)

  if @gap.length() == 0 {
    <p>
      if @is_last {
        "That was the last of the day's chores, and the day is over."
      } else {
        "The first wakeup is at once, so there's no gap to sleep in."
      }
    </p>
    return
  }

  <p>
    until = if @is_last { "midnight" } else { "the next wakeup" }
    "It's {length_text(@gap.length())} until {until}"
    if @follows_setting { <BySetting/> } else { <ByCost/> }
  </p>
  <ul>
    for depth in Depth.all {
      <li class="depth-{depth.name}" class.chosen={depth == @gap.depth}>
        <span>{depth.label}</span>
        <span class="bar" class.cut={cost_at(depth) > @full_bar}>
          <span class="whole" style.width="{bar_percent(cost_at(depth))}%"></span>
          <span class="trip" style.width="{bar_percent(@states.cost(depth, 0))}%"></span>
        </span>
        <span class="cost">" {energy_text(cost_at(depth))}"</span>
      </li>
    }
  </ul>
  <small>"Striped: entering and leaving. Faded: off the scale."</small>
}

view ByCost() {
  live next_to_pay = Depth.all
    .filter(depth => depth.is_deeper_than(@gap.depth))
    .min_by(depth => @states.break_even(depth))

  ", and "
  <b>{@gap.depth.label}</b>
  " costs least."
  if @next_to_pay is some(deeper) {
    " {deeper.label} would need {length_text(@states.break_even(deeper))} to repay entering and leaving it."
  } else {
    " It repays entering and leaving after {length_text(@states.break_even(@gap.depth))}."
  }
}

view BySetting() {
  live cheapest = @states.depth_for(@gap.length())

  ", and “Sleep between pages” is set to "
  if @gap.depth == @setting.deepest {
    <b>{@setting.label}</b>
    "."
  } else {
    "{@setting.label}. That needs {length_text(@states.break_even(@setting.deepest))} to repay entering and leaving it, so this gap is in "
    <b>{@gap.depth.label}</b>
    "."
  }
  if @cheapest != @gap.depth {
    " {@cheapest.label} would be cheapest, at {energy_text(cost_at(@cheapest))}."
  }
}
