// Where in the day the person is looking.
import ./bench
import ./rules/clock { hour, minute }
import ./rules/steps

const time_per_step = 800ms

// The place is kept as a time, and not as a step, so that it stays put when an edit adds or removes
// wakeups. None is the start of the day. The page opens where there's plenty going on.
var bookmark: Int? = 7 * hour + 18 * minute
pub var is_playing = false

pub live step = @bookmark.map(time => steps.step_near(bench.plan, time)) else 0
pub live last_step = bench.plan.wakeups.size
pub live now = steps.time_of(bench.plan, @step)

task play {
  run while @is_playing

  while @step < @last_step {
    await sleep(time_per_step)
    move_to(@step + 1)
  }

  @is_playing = false
}

fn move_to(wanted: Int) {
  @bookmark = steps.wakeup_at(bench.plan, wanted.clamp(0, @last_step))?.time
}

pub fn go_to(wanted: Int) {
  @is_playing = false
  move_to(wanted)
}

pub fn seek(time: Int) {
  @is_playing = false
  @bookmark = time
}

pub fn toggle_playing() {
  if not @is_playing and @step == @last_step { move_to(0) }
  @is_playing = not @is_playing
}
