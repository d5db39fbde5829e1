// The whole day in one strip: its wakeups, its radio starts and its sleep. Drag along it to seek.
import ../bench
import ../player
import ../rules/clock { hour, time_text }
import ../rules/plan { Plan }
import ../rules/sleep { Depth }
import ./steady_slider { SteadySlider }
import ./timeline

// The drawing's x is in seconds. Each kind of mark is one path, since a day can have thousands.
fn ticks(times: [Int], top: Int, bottom: Int) -> Text {
  times.map(time => "M{time} {top}V{bottom}").join("")
}

fn wakeup_ticks(plan: Plan, is_timer: Bool) -> Text {
  ticks(
    plan.wakeups.filter(wakeup => wakeup.is_timer() == is_timer).map(wakeup => wakeup.time),
    2,
    20,
  )
}

fn sleep_band(plan: Plan, depth: Depth) -> Text {
  plan.gaps
    .filter(gap => gap.depth == depth)
    .map(gap => "M{gap.from} 32H{gap.to}v10H{gap.from}z")
    .join("")
}

// How far along the plan a time is, in percent.
fn percent(time: Int) -> F64 { F64(time) * 100.0 / F64(bench.plan.end()) }

pub view Overview() {
  <div class="overview">
    <svg viewBox="0 0 {bench.plan.end()} 42" preserveAspectRatio="none" aria-hidden="true">
      for depth in Depth.all {
        <path class="band depth-{depth.name}" d={sleep_band(bench.plan, depth)}/>
      }
      <path class="ticks turns" d={wakeup_ticks(bench.plan, false)}/>
      <path class="ticks timers" d={wakeup_ticks(bench.plan, true)}/>
      <path
        class="ticks radio"
        d={ticks(bench.plan.radio_starts.map(start => start.time), 23, 29)}
      />
    </svg>
    <div
      class="in-view"
      style.left="{percent(max(0, timeline.frame.left))}%"
      style.right="{max(0.0, 100.0 - percent(timeline.frame.left + timeline.frame.span))}%"
    ></div>
    <div class="needle" style.left="{percent(player.now)}%"></div>
    <SteadySlider
      class="seek"
      aria-label="Time of day"
      aria-valuetext={time_text(player.now)}
      min="0"
      max={bench.plan.end()}
      position={player.now}
      on.slide={player.seek(value)}
    />
    <div class="hours" aria-hidden="true">
      for time in 0..=bench.plan.end() by 3 * hour {
        <span style.left="{percent(time)}%">{(time / hour).zero_pad(2)}</span>
      }
    </div>
  </div>
}
