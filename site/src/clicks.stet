// Tells the second half of a double click from a click of its own. The first half may have moved
// what's under the pointer, so the second can land on something that nobody pointed at. Stet drops
// it when that's another button, but not on a drawing or a slider.

const double_click_ms = 500.0

// The latest press anywhere on the page, and the release that came before it.
pub var pressed = PointerEvent {}
var released_before: PointerEvent? = none
var released: PointerEvent? = none

pub fn press(now: PointerEvent) { (@pressed, @released_before) = (now, @released) }
pub fn release(now: PointerEvent) { @released = now }

// Whether the latest press was such a second half. This goes by the time and the place, since not
// every browser counts taps.
pub fn is_repeat() -> Bool {
  last = @released_before else return false
  reach = if @pressed.touch { 24.0 } else { 4.0 }
  @pressed.time_stamp - last.time_stamp <= double_click_ms
    and (@pressed.client_x - last.client_x).abs() <= reach
    and (@pressed.client_y - last.client_y).abs() <= reach
}
