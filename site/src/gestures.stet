// Tells a click from the rest of a double click, and a drag from a swipe. The views only ask.
//
// The first half of a double click may move what's under the pointer, so that the second lands on
// something that nobody pointed at. Stet drops that half by itself if it comes within half a second
// and lands on another button, so most buttons need nothing. These controls need more:
//
// - A button that a double click can still reach asks `button_takes`.
// - The timeline is a drawing, which Stet doesn't guard, so it asks `timeline_takes`.
// - A slider moves as soon as it's pressed, even by a finger that goes on to scroll. It asks
//   `slider_takes_press`, `slider_takes_move` and `slider_takes_release`.

// A press is a repeat if it's this soon after a release, and this near to it in pixels. A mouse
// barely moves during a double click, but a finger never lands in quite the same place twice.
const double_click_ms = 500.0
const mouse_reach = 4.0
const finger_reach = 24.0

// A browser has chosen whether to scroll before a finger has gone this many pixels.
const drag_distance = 20.0

// The latest press anywhere on the page, and the release that came before it.
var pressed = PointerEvent {}
var released_before: PointerEvent? = none
var released: PointerEvent? = none

// The page reports every press here, and every release but those that `slider_takes_release` hides.
pub fn note_press(press: PointerEvent) { (@pressed, @released_before) = (press, @released) }

pub fn note_release(release: PointerEvent) { @released = release }

// A spell's Remove is still the same button once the next spell has moved into its row, and "Take
// it back" appears where Apply was. They go by the browser's count alone, since Enter clicks a
// button too, and `is_repeat` would judge that by some earlier press.
pub fn button_takes(click: PointerEvent) -> Bool { is_counted_first(click) }

// A click is for the innermost thing that it hits. It slides the strip, so the rest of a double
// click is for nothing.
pub fn timeline_takes(click: PointerEvent) -> Bool {
  click.stop_propagation()
  is_counted_first(click) and not is_repeat()
}

// A double click that began on something else, such as a form that then closed, moves no slider.
pub fn slider_takes_press() -> Bool { not is_repeat() }

// A pointer that's plainly going sideways is a drag, so the slider can follow it.
pub fn slider_takes_move(pointer: PointerEvent) -> Bool {
  (across, down) = travel(pointer) else return false
  across > max(drag_distance, 2.0 * down)
}

// The end of a tap or a drag sets the slider, and the end of a swipe doesn't. The release is hidden
// from `note_release`, so that a click on a slider and a drag straight after it aren't a repeat.
pub fn slider_takes_release(release: PointerEvent) -> Bool {
  if is_repeat() { return false }
  release.stop_propagation()
  not is_swipe(release)
}

fn is_counted_first(click: PointerEvent) -> Bool { click.click_count <= 1 }

// Whether the latest press was the rest of a double click. This goes by the time and the place,
// since not every browser counts taps.
fn is_repeat() -> Bool {
  last = @released_before else return false
  reach = if @pressed.touch { finger_reach } else { mouse_reach }
  @pressed.time_stamp - last.time_stamp <= double_click_ms
    and (@pressed.client_x - last.client_x).abs() <= reach
    and (@pressed.client_y - last.client_y).abs() <= reach
}

// The browser doesn't cancel every swipe, such as one with two fingers.
fn is_swipe(pointer: PointerEvent) -> Bool {
  (across, down) = travel(pointer) else return true
  down > max(drag_distance, across)
}

// How far a pointer has gone across and up or down, unless another has been pressed since it was.
fn travel(pointer: PointerEvent) -> (F64, F64)? {
  if pointer.id != @pressed.id { return none }
  ((pointer.client_x - @pressed.client_x).abs(), (pointer.client_y - @pressed.client_y).abs())
}
