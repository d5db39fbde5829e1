// Tells the second half of a double click from a click of its own. The first half may have moved
// what's under the pointer, so the second can land on something that nobody pointed at. Stet drops
// it when that's another button, but not on a drawing.

const double_click_ms = 500.0

var last: PointerEvent? = none

pub fn note(click: PointerEvent) { @last = click }

// Not every browser counts taps, so this also goes by the time and the place.
pub fn is_repeat(press: PointerEvent) -> Bool {
  reach = if press.touch { 24.0 } else { 4.0 }
  press.click_count > 1
    or (@last is some(last)
      and press.time_stamp - last.time_stamp <= double_click_ms
      and (press.client_x - last.client_x).abs() <= reach
      and (press.client_y - last.client_y).abs() <= reach)
}
