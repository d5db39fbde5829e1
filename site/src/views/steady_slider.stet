// A slider that a scroll can't move. The browser's own takes a value as soon as a finger lands on
// it, so that value is held back until gestures.stet says that it was meant.
import ../gestures

pub view SteadySlider(position: Int, on.slide: Int, ...input) {
  var is_holding = false
  var held: Int? = none

  live shown = @held else position

  fn forget() { (@is_holding, @held) = (false, none) }

  fn accept() {
    if @held is some(wanted) { on.slide(wanted) }
    forget()
  }

  // A scroll cancels the pointer, but the slider can go on following the touch until that ends.
  <input
    type="range"
    style.touch-action="pan-y"
    value={@shown}
    on.input={if @is_holding { @held = value } else { on.slide(value) }}
    on.mousedown={if not gestures.slider_takes_press() { event.prevent_default() }}
    on.touchstart={@is_holding = true}
    on.pointermove={if gestures.slider_takes_move(event) { accept() }}
    on.pointerup={if gestures.slider_takes_release(event) { accept() }}
    on.pointercancel={@held = none}
    on.touchend={forget()}
    on.touchcancel={forget()}
    ...
  />
}
