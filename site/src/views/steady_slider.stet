// A slider that a scroll can't move. The browser's own takes a value as soon as a finger lands on
// it, so that value is held back until it's plainly a tap or a sideways drag. Nor is it moved by
// the rest of a double click that began on something else, such as a form that then closed.
import ../clicks

// A browser has chosen whether to scroll before a finger has gone this many pixels.
const drag_distance = 20.0

// How far a pointer has gone across and up or down, unless another has been pressed since it was.
fn travel(pointer: PointerEvent) -> (F64, F64)? {
  from = clicks.pressed
  if pointer.id != from.id { return none }
  ((pointer.client_x - from.client_x).abs(), (pointer.client_y - from.client_y).abs())
}

fn is_drag(pointer: PointerEvent) -> Bool {
  (across, down) = travel(pointer) else return false
  across > max(drag_distance, 2.0 * down)
}

// The browser doesn't cancel every swipe, such as one with two fingers.
fn is_swipe(pointer: PointerEvent) -> Bool {
  (across, down) = travel(pointer) else return true
  down > max(drag_distance, across)
}

pub view SteadySlider(position: Int, on.slide: Int, ...input) {
  var is_holding = false
  var held: Int? = none

  live shown = @held else position

  fn forget() { (@is_holding, @held) = (false, none) }

  fn accept() {
    if @held is some(wanted) { on.slide(wanted) }
    forget()
  }

  // The page doesn't hear this release, so a press that soon follows still moves the slider.
  fn lift(release: PointerEvent) {
    if clicks.is_repeat() { return }
    release.stop_propagation()
    if not is_swipe(release) { accept() }
  }

  // A scroll cancels the pointer, but the slider can go on following the touch until that ends.
  <input
    type="range"
    style.touch-action="pan-y"
    value={@shown}
    on.input={if @is_holding { @held = value } else { on.slide(value) }}
    on.mousedown={if clicks.is_repeat() { event.prevent_default() }}
    on.touchstart={@is_holding = true}
    on.pointermove={if is_drag(event) { accept() }}
    on.pointerup={lift(event)}
    on.pointercancel={@held = none}
    on.touchend={forget()}
    on.touchcancel={forget()}
    ...
  />
}
