// A slider that a scroll can't move. The browser's own takes a value as soon as a finger lands on
// it, so that value is held back until the finger lifts or is plainly dragging.

// A browser has chosen whether to scroll before a finger has gone this many pixels.
const drag_distance = 20.0

pub view SteadySlider(position: Int, on.slide: Int, ...input) {
  var landed = PointerEvent {}
  var is_holding = false
  var held: Int? = none

  live shown = @held else position

  fn is_drag(moved: PointerEvent) -> Bool {
    (across, down) = (moved.client_x - @landed.client_x, moved.client_y - @landed.client_y)
    moved.id == @landed.id and across.abs() > max(drag_distance, 2.0 * down.abs())
  }

  fn forget() { (@is_holding, @held) = (false, none) }

  fn accept() {
    if @held is some(wanted) { on.slide(wanted) }
    forget()
  }

  // A scroll cancels the pointer, but the slider can go on following the touch until that ends.
  <input
    type="range"
    style.touch-action="pan-y"
    value={@shown}
    on.input={if @is_holding { @held = value } else { on.slide(value) }}
    on.pointerdown={@landed = event}
    on.pointermove={if is_drag(event) { accept() }}
    on.pointerup={accept()}
    on.pointercancel={@held = none}
    on.touchstart={@is_holding = true}
    on.touchend={forget()}
    on.touchcancel={forget()}
    ...
  />
}
