// What's worked by sliding sideways, on a page that a finger scrolls up and down.
import browser
import ../vector { Vector }

// By the time that a finger has gone this many pixels, a browser has settled whether it scrolls.
const scroll_slop = 16.0

// A finger that comes down may only be starting to scroll the page. It counts once it has gone
// sideways, or has lifted. If it does scroll, the browser cancels it, and reports neither.
pub helper watch_finger() {
  pub var may_scroll = false
  var start = Vector {}

  pub fn press(event: PointerEvent) {
    @start = Vector { x: event.client_x, y: event.client_y }
    @may_scroll = event.touch or event.pen
  }

  // A finger that lands while another is scrolling the page sends no pointer events.
  pub fn touch() { @may_scroll = true }

  pub fn move(event: PointerEvent) {
    (across, down) = ((event.client_x - @start.x).abs(), (event.client_y - @start.y).abs())
    if across > max(scroll_slop, down) { @may_scroll = false }
  }

  pub fn lift() { @may_scroll = false }
}

// The browser's slider gives a value as soon as a finger lands. This one holds that back.
pub view RangeInput(label: Str, least: Int, most: Int, position: Int, on.slide: Int, on.let_go) {
  live finger = watch_finger()
  var waiting: Int? = none

  fn slide_if_meant() {
    if not @finger.may_scroll and @waiting.take() is some(meant) { on.slide(meant) }
  }

  fn end_touch() {
    @waiting = none
    @finger.lift()
  }

  <input
    type="range"
    aria-label={label}
    min={least}
    max={most}
    value={position}
    on.input={
      @waiting = value
      slide_if_meant()
    }
    on.change={on.let_go()}
    on.pointerdown={@finger.press(event)}
    on.pointermove={
      @finger.move(event)
      slide_if_meant()
    }
    on.pointerup={
      @finger.lift()
      slide_if_meant()
    }
    on.touchstart={@finger.touch()}
    on.touchend={end_touch()}
    on.touchcancel={end_touch()}
  />
}
