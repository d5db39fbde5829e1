// Which part of the day the timeline shows. All of the day is on one long strip, which slides
// behind a frame.
import ./clock { hour, minute }

pub table Zoom | label: Str | span: Int | tick: Int {
  close        | "1 h"      | hour      | 10 * minute
  usual        | "3 h"      | 3 * hour  | 30 * minute
  wide         | "9 h"      | 9 * hour  | 2 * hour
}

// `left` is the time at the frame's left edge, and `end` the time at the strip's right end.
pub data Camera { left: Int, span: Int, end: Int }

// Puts `now` a little left of the middle, since what's coming matters more than what's done. At
// each end of the day there's a margin, so that no mark is cut in half.
pub fn Camera.new(now: Int, zoom: Zoom, end: Int) -> Camera {
  require end >= clock.seconds_in_day
  claim if 0 <= now <= end { result.left < now < result.left + result.span }

  margin = zoom.span / 25
  Camera {
    left: (now - zoom.span * 2 / 5).clamp(-margin, end + margin - zoom.span),
    span: zoom.span,
    end,
  }
}

// Things just outside the frame are drawn too, so that they're there while the strip slides.
pub fn Camera.draws(self, from: Int, to: Int) -> Bool {
  to >= @left - @span / 2 and from <= @left + @span * 3 / 2
}

// How far a time is from the nearer of the frame's edges, whether it's inside or outside.
pub fn Camera.distance_to_edge(self, time: Int) -> Int {
  min((time - @left).abs(), (time - @left - @span).abs())
}

// A time or a length, as a percentage of the strip.
pub fn Camera.percent(self, seconds: Int) -> F64 { F64(seconds) * 100.0 / F64(@end) }

// The time at a fraction of the way along the strip.
pub fn Camera.time_at(self, fraction: F64) -> Int {
  (fraction * F64(@end)).round().to_int_clamped(0, @end)
}

expect Camera(12 * hour, :close, 24 * hour).left == 12 * hour - 24 * minute
expect Camera(0, :close, 24 * hour).left == -144
expect Camera(0, :close, 24 * hour).time_at(0.25) == 6 * hour
