// A few hours in detail: a lane of windows for each chore, and the sleep below them.
import icons { Icon }
import ../bench
import ../gestures { timeline_takes }
import ../player
import ../rules/camera { Camera, Zoom }
import ../rules/clock { length_text, time_text }
import ../rules/plan { Run }
import ../rules/sleep { Depth }
import ../rules/steps { Standing, standing, wakeup_at }
import ./page_turns { turn_page_near }

var zoom = if Window.size().0 < 600 { Zoom.close } else { Zoom.usual }
pub live frame = Camera(player.now, @zoom, bench.plan.end())

// The runs that are near the frame, each with its position in the plan.
live drawn_runs: List<(Size, Run)> = {
  var near = List<(Size, Run)>()
  for position, run in bench.plan.runs {
    if @frame.draws(run.occurrence.due, run.occurrence.deadline) { near.push((position, run)) }
  }

  near
}

fn percent(seconds: Int) -> F64 { @frame.percent(seconds) }

pub view ZoomButtons() {
  <div class="segmented" role="group" aria-label="Hours in view">
    for choice in Zoom.all {
      <button aria-pressed={@zoom == choice} on.click={@zoom = choice}>{choice.label}</button>
    }
  </div>
}

pub view Timeline() {
  // There's a row for the axis, each chore, the page turns and the sleep.
  <div class="timeline" style.--rows="{bench.current.chores.size + 3}">
    <Names/>
    <div
      class="frame"
      role="img"
      aria-label="The chores' windows and the device's sleep around {time_text(player.now)}"
    >
      <div
        class="strip"
        role="presentation"
        style.width="{F64(@frame.end) * 100.0 / F64(@frame.span)}%"
        style.translate="{-percent(@frame.left)}%"
        on.click={if timeline_takes(event) { player.seek(@frame.time_at(event.x / event.width)) }}
      >
        <WakeupLines/>
        <Axis/>
        for index in 0..bench.current.chores.size { <ChoreLane chore={index}/> }
        <PageLane/>
        <SleepLane/>
      </div>
    </div>
  </div>
}

view Names() {
  <div class="names">
    for index, chore in bench.current.chores key chore.name {
      <button
        class="plain name"
        aria-label="Choose {chore.name}"
        aria-pressed={bench.chosen == index}
        on.click={bench.choose(chore.name)}
      >
        <span>{chore.name}</span>
        if chore.needs_radio { <Icon name={icons.wifi}/> }
      </button>
    }
    <div class="name reader"><span>"Page turns"</span></div>
    <div class="depths">
      for depth in Depth.all { <div class="depth-{depth.name}">{depth.label}</div> }
    </div>
  </div>
}

// Each label is centered in a box that reaches to the frame's nearer edge, and only shows if it
// fits.
view Axis() {
  <div class="axis">
    for time in 0..=@frame.end by @zoom.tick {
      if not @frame.draws(time, time) { continue }
      <div
        class.minor={time / @zoom.tick % 2 == 1}
        style.left="{percent(time)}%"
        style.width="{percent(2 * @frame.distance_to_edge(time))}%"
      >
        <span>{time_text(time)}</span>
      </div>
    }
  </div>
}

// Each kind is faded as a group, so that lines that crowd together don't add up to a solid block.
view WakeupLines() {
  <svg class="wakeups">
    for are_timers in [false, true] {
      <g class.turn={not are_timers}>
        for wakeup in bench.plan.wakeups key wakeup.time {
          if wakeup.is_timer() != are_timers or not @frame.draws(wakeup.time, wakeup.time) {
            continue
          }
          <WakeupLine
            time={wakeup.time}
            class.later={player.step == 0 or wakeup.time > player.now}
          />
        }
      </g>
    }
    if wakeup_at(bench.plan, player.step) is some(wakeup) {
      <WakeupLine time={wakeup.time} class="now" class.turn={not wakeup.is_timer()}/>
    }
  </svg>
}

view WakeupLine(time: Int, ...line) {
  <line x1="{percent(time)}%" x2="{percent(time)}%" y1="18" y2="100%" .../>
}

view ChoreLane(chore: Int) {
  <svg class="lane chore" class.chosen={bench.chosen == chore} data-chore={chore}>
    for (position, run) in @drawn_runs.filter(it => it.1.occurrence.chore == chore)
        key run.occurrence.due {
      <RunMark run={run} standing={standing(bench.plan, position, player.step)}/>
    }
  </svg>
}

// A window is a bar that ends in a tick at its deadline, and has a dot where it's served.
view RunMark(run: Run, standing: Standing) {
  (due, deadline) = (run.occurrence.due, run.occurrence.deadline)

  <g
    class="run {standing.name}"
    class.radio={run.occurrence.needs_radio}
    data-tip="Due {time_text(due)}, deadline {time_text(deadline)}, runs at {time_text(run.time)}"
  >
    <rect x="{percent(due)}%" width="{percent(deadline - due)}%" y="7" height="12" rx="2"/>
    <line x1="{percent(deadline)}%" x2="{percent(deadline)}%" y1="4" y2="22"/>
    <circle cx="{percent(run.time)}%" cy="13" r="4"/>
  </g>
}

view PageLane() {
  <svg
    class="lane pages"
    role="presentation"
    on.click={if timeline_takes(event) { turn_page_near(@frame.time_at(event.x / event.width)) }}
  >
    for wakeup in bench.plan.wakeups key wakeup.time {
      if wakeup.is_timer() or not @frame.draws(wakeup.time, wakeup.time) { continue }
      <circle
        class.now={player.step > 0 and wakeup.time == player.now}
        cx="{percent(wakeup.time)}%"
        cy="13"
        r="3"
        role="presentation"
        on.click={if timeline_takes(event) { player.seek(wakeup.time) }}
      />
    }
  </svg>
}

// The deeper the sleep, the lower its bar hangs.
fn height_of(depth: Depth) -> Int { (Int(depth) + 1) * 15 }

view SleepLane() {
  <svg class="sleep" height={height_of(:hibernate)}>
    for step, gap in bench.plan.gaps key step {
      if not @frame.draws(gap.from, gap.to) { continue }
      <rect
        class="gap depth-{gap.depth.name}"
        style.--length="{percent(gap.length())}%"
        x="{percent(gap.from)}%"
        width="{percent(gap.length())}%"
        height={height_of(gap.depth)}
        data-tip="{gap.depth.label} for {length_text(gap.length())}"
      />
    }
    current = bench.plan.gaps[player.step]
    <rect
      class="now"
      x="{percent(current.from)}%"
      width="{percent(current.length())}%"
      height={height_of(current.depth)}
    />
  </svg>
}

pub view Legend() {
  <ul class="legend">
    <li><span class="key window"></span>"Allowed window"</li>
    <li><span class="key served"></span>"Runs"</li>
    <li><span class="key forces"></span>"Forces this wakeup"</li>
    <li><span class="key uses-radio"></span>"Radio"</li>
    <li><span class="key page"></span>"Page turn"</li>
  </ul>
}
