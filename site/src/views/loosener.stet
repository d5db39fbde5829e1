// A slider for one chore's slack, under a chart of the wakeups that each slack would give.
import ../bench
import ../rules/chores { Chore }
import ../rules/clock { minutes_text }
import ../rules/loosening { Level }
import ./chore_dialog { add_chore }
import ./search_panel { go_to_search }
import ./steady_slider { SteadySlider }

pub fn start_loosening(name: Str) {
  bench.choose(name)
  Window.focus("slack")
}

pub view Loosener() {
  <section class="sheet loosener" id="loosener">
    <h2>"Loosen a timer"</h2>
    if bench.chosen is some(index) {
      <Controls index={index} chore={bench.current.chores[index]}/>
    } else {
      <p class="muted">
        "Add a chore, and this shows what there is to gain by letting it start later."
      </p>
      <button class="primary" on.click={add_chore()}>"Add the first chore"</button>
    }
  </section>
}

view Controls(index: Size, chore: Chore) {
  // The levels don't depend on the chore's own slack, so they needn't be found again as it slides.
  live tightened = bench.current.with_slack(index, 0)
  live levels = loosening.levels(@tightened, index)

  <select aria-label="Chore to loosen" value={chore.name} on.change={bench.choose(value)}>
    for choice in bench.current.chores key choice.name {
      <option value={choice.name}>{choice.name}</option>
    }
  </select>
  <Chart levels={@levels} chore={chore}/>
  <SteadySlider
    class="slack"
    id="slack"
    key={chore.name}
    aria-label="Minutes that it may be late"
    min="0"
    max={chore.period - 1}
    position={chore.slack}
    on.slide={bench.slide_to(chore.name, value)}
    // These keys move the slider, so the page's shortcuts mustn't hear them.
    on.keydown.left={event.stop_propagation()}
    on.keydown.right={event.stop_propagation()}
  />
  <p class="setting">
    <span>"0"</span>
    <b>
      if chore.slack == 0 { "Can't be late" } else { "May be {minutes_text(chore.slack)} late" }
    </b>
    <span>{minutes_text(chore.period - 1)}</span>
  </p>
  <Offers levels={@levels} name={chore.name}/>
  <small class="muted">
    "This counts only wakeups. "
    <button class="link" on.click={go_to_search()}>"Search by energy"</button>
  </small>
}

// The drawing is 100 by 100. The most wakeups are at the top, and none at all at the bottom.
fn x_of(slack: Int, chore: Chore) -> F64 { F64(slack) * 100.0 / F64(max(1, chore.period - 1)) }

fn y_of(timers: Int, levels: [Level]) -> F64 {
  100.0 - F64(timers) * 100.0 / F64(max(1, levels[0].timers))
}

fn staircase(levels: [Level], chore: Chore) -> Text {
  steps = levels[1..].map(
    level => "H{x_of(level.slack, chore).to_fixed(1)}V{y_of(level.timers, levels).to_fixed(1)}"
  )
  "M0 {y_of(levels[0].timers, levels).to_fixed(1)}{steps.join("")}H100"
}

view Chart(levels: [Level], chore: Chore) {
  (most, fewest) = (levels[0].timers, levels[levels.size - 1].timers)

  <figure>
    <figcaption>
      if most == fewest {
        "{most.with_noun("timer wakeup", "timer wakeups")}, however late it may be"
      } else {
        "Timer wakeups fall from {most} to {fewest}"
      }
    </figcaption>
    <div class="plot" aria-hidden="true">
      <svg viewBox="0 0 100 100" preserveAspectRatio="none">
        <path class="area" d="{staircase(levels, chore)}V100H0z"/>
        <path class="line" d={staircase(levels, chore)}/>
      </svg>
      <span
        class="marker"
        style.left="{x_of(chore.slack, chore)}%"
        style.top="{y_of(bench.totals.timers, levels)}%"
      >
        <b>{bench.totals.timers}</b>
      </span>
    </div>
  </figure>
}

// Offers the next slack that saves anything, and the least slack that saves all there is.
view Offers(levels: [Level], name: Str) {
  live gains = levels.filter(level => level.timers < bench.totals.timers)

  <div class="offers" tabindex="-1">
    for i, level in @gains key level.slack {
      if 0 < i < @gains.size - 1 { continue }
      <button class="small" on.click={bench.loosen(name, level.slack)}>
        "{minutes_text(level.slack)} saves {bench.totals.timers - level.timers}"
      </button>
    }
    if @gains.is_empty() {
      <small class="muted">"Letting it start any later saves no wakeups."</small>
    }
  </div>
}
