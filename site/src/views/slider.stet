// A slider that a scrolling finger leaves alone.

// A browser has decided whether a touch is a scroll by the time that it has gone this many pixels.
const deciding_distance = 15.0

// The browser moves the knob as soon as a finger lands. So that's held back until the finger has
// gone sideways or lifted. If it scrolls the page instead, no more pointer events come.
pub view Slider(setting: Int, on.slide: Int, on.release, ...input) {
  var is_holding_back = false
  var held: Int? = none
  var landed_at = (0.0, 0.0)

  fn slide(wanted: Int) {
    if @is_holding_back { @held = wanted } else { on.slide(wanted) }
  }

  fn let_through() {
    @is_holding_back = false
    if @held.take() is some(wanted) { on.slide(wanted) }
  }

  fn follow(event: PointerEvent) {
    across = (event.client_x - @landed_at.0).abs()
    down = (event.client_y - @landed_at.1).abs()
    if (event.touch or event.pen) and across > max(down, deciding_distance) { let_through() }
  }

  fn end_touch() {
    @is_holding_back = false
    @held = none
    on.release()
  }

  // A finger that lands while another is scrolling has touch events, but no pointer events.
  <input
    type="range"
    ...
    value={setting}
    on.input={slide(value)}
    on.change={on.release()}
    on.touchstart={@is_holding_back = true}
    on.pointerdown={@landed_at = (event.client_x, event.client_y)}
    on.pointermove={follow(event)}
    on.pointerup={let_through()}
    on.touchend={end_touch()}
    on.touchcancel={end_touch()}
  />
}
