// A drag on the workshop's canvas, or out of the basket. It changes nothing until it's let go, so
// one that's interrupted leaves the board as it was.
import browser
import page
import ./basket { Item }
import ./bench { Grip, bench_camera, dragged, grip_at, strap_at }
import ./vector { Vector }
import ./workshop

// A press that wanders fewer pixels than this is a click.
const click_slop = 5.0

// `start` and `at` are in pixels from the window's corner. `target` is the same place as `at` on
// the bench, and is none until the pointer has moved.
data Drag {
  grip: Grip,
  pointer: Int,
  start: Vector,
  at: Vector,
  target: Vector? = none,
  is_outside: Bool = false,
}

// A press on a thing's button in the basket, which is a tap for as long as it stays there. `corner`
// and `size` are the button's, and `scroll` is the page's, when it was pressed.
data Tap { item: Item, corner: Vector, size: Vector, scroll: F64, start: Vector, has_slipped: Bool }

fn Tap.is_on_button(self, at: Vector) -> Bool {
  0.0 <= at.x - @corner.x <= @size.x and 0.0 <= at.y - @corner.y <= @size.y
}

var drag: Drag? = none
var tap: Tap? = none
var has_dragged = false

pub var is_over_grip = false

// The design as it would be if the drag ended now.
pub live preview = match @drag {
  some(Drag { grip, target: some(point), is_outside, .. }) =>
    dragged(workshop.design, grip, point, is_outside: is_outside)
  else => workshop.design
}

live carried: Item? = if @drag is some(Drag { grip: :item(item), target: some(_), .. }) {
  item
} else {
  none
}

pub live highlighted = if @carried is none { workshop.selected } else { @carried }

// An item that's being carried and isn't near a strap, and where it is in the window.
pub live loose: (Item, Vector)? = match (@carried, @drag) {
  (some(item), some(held)) if not @preview.has(item) => (item, held.at)
  else => none
}

fn in_window(event: PointerEvent) -> Vector { Vector { x: event.client_x, y: event.client_y } }

fn on_bench(event: PointerEvent) -> Vector? {
  box = try page.rect("#bench")
  camera = bench_camera(Vector { x: box.width, y: box.height })
  camera.to_meters(in_window(event) - Vector { x: box.x, y: box.y })
}

fn is_outside_bench(at: Vector) -> Bool {
  box = page.rect("#bench") else return true
  not (0.0 <= at.x - box.x <= box.width and 0.0 <= at.y - box.y <= box.height)
}

fn begin(grip: Grip, event: PointerEvent) {
  @has_dragged = false
  @tap = none
  @drag = Drag { grip, pointer: event.id, start: in_window(event), at: in_window(event) }
}

fn is_held_by_another(event: PointerEvent) -> Bool {
  @drag is some(held) and held.pointer != event.id
}

pub fn press_button(item: Item, event: PointerEvent) {
  if event.button != 0 or is_held_by_another(event) { return }
  begin(:item(item), event)
  @tap = Tap {
    item,
    corner: in_window(event) - Vector { x: event.x, y: event.y },
    size: Vector { x: event.width, y: event.height },
    scroll: window.scroll_y,
    start: in_window(event),
    has_slipped: false,
  }

  // A finger on a thing that's aboard only taps or scrolls, even if it slips off the button.
  if event.touch and workshop.design.has(item) { cancel() }
}

// A browser sends no click for a finger that has slipped far, so any that has slipped picks here.
pub fn lift_finger(item: Item, touch: TouchEvent) {
  pressed = @tap else return
  finger = touch.changed_touches.first() else return
  has_stayed = pressed.is_on_button(Vector { x: finger.client_x, y: finger.client_y })
    and pressed.scroll == window.scroll_y
  if pressed.item == item and pressed.has_slipped and has_stayed {
    // The pick may move the basket, so a click that did follow could land on something else.
    if touch.cancelable { touch.prevent_default() }
    workshop.pick(item)
  }
}

// A press takes hold of what's under it. On a free strap, it moves the selected item there.
pub fn press_bench(event: PointerEvent) {
  if event.button != 0 or is_held_by_another(event) { return }
  point = on_bench(event) else return
  if workshop.selected is some(item) and strap_at(workshop.design, item, point) is some(spot) {
    workshop.attach(item, spot)
    begin(:item(item), event)
  } else if grip_at(workshop.design, point) is some(grip) {
    if grip is :item(item) { workshop.select(item) }
    begin(grip, event)
  } else {
    workshop.select(none)
  }
}

pub fn move(event: PointerEvent) {
  point = on_bench(event) else return
  @is_over_grip = grip_at(@preview, point) is not none
  if is_held_by_another(event) { return }
  at = in_window(event)
  if edit @tap is some(tap) {
    if (at - tap.start).length() >= click_slop { tap.has_slipped = true }
    if tap.is_on_button(at) { return }
  }

  held = @drag else return
  if not @has_dragged and (at - held.start).length() < click_slop { return }
  @has_dragged = true
  @tap = none
  @drag = Drag { ..held, at, target: point, is_outside: is_outside_bench(at) }
}

pub fn release(event: PointerEvent) {
  if is_held_by_another(event) { return }
  if @carried is some(item) { workshop.select(item) }
  workshop.replace_design(@preview)
  @drag = none
}

pub fn cancel() { @drag = none }

// The browser ends a drag from a button with a click on it, which mustn't count as a pick.
pub fn caused(click: PointerEvent) -> Bool { @has_dragged and click.click_count > 0 }

task drop_on_leaving {
  loop {
    await Window.wait_for(["blur"])
    cancel()
  }
}
