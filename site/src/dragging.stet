// A drag on the workshop's canvas, or out of the basket. It changes nothing until it's let go, so
// one that's interrupted leaves the board as it was.
import page
import ./basket { Item }
import ./bench { Grip, bench_camera, dragged, grip_at, strap_at }
import ./vector { Vector }
import ./workshop

// A press that wanders fewer pixels than this is a click.
const click_slop = 5.0

// `start` and `at` are in pixels from the window's corner. `target` is the same place as `at` on
// the bench, and is none until the pointer has moved.
data Drag {
  grip: Grip,
  pointer: Int,
  start: Vector,
  at: Vector,
  target: Vector? = none,
  is_outside: Bool = false,
}

var drag: Drag? = none
var has_dragged = false

pub var is_over_grip = false

// The design as it would be if the drag ended now.
pub live preview = match @drag {
  some(Drag { grip, target: some(point), is_outside, .. }) =>
    dragged(workshop.design, grip, point, is_outside: is_outside)
  else => workshop.design
}

live carried: Item? = if @drag is some(Drag { grip: :item(item), target: some(_), .. }) {
  item
} else {
  none
}

pub live highlighted = if @carried is none { workshop.selected } else { @carried }

// An item that's being carried and isn't near a strap, and where it is in the window.
pub live loose: (Item, Vector)? = match (@carried, @drag) {
  (some(item), some(held)) if not @preview.has(item) => (item, held.at)
  else => none
}

fn in_window(event: PointerEvent) -> Vector { Vector { x: event.client_x, y: event.client_y } }

fn on_bench(event: PointerEvent) -> Vector? {
  box = try page.rect("#bench")
  camera = bench_camera(Vector { x: box.width, y: box.height })
  camera.to_meters(in_window(event) - Vector { x: box.x, y: box.y })
}

fn is_outside_bench(at: Vector) -> Bool {
  box = page.rect("#bench") else return true
  not (0.0 <= at.x - box.x <= box.width and 0.0 <= at.y - box.y <= box.height)
}

pub fn begin(grip: Grip, event: PointerEvent) {
  if event.button != 0 or is_held_by_another(event) { return }
  @has_dragged = false
  @drag = Drag { grip, pointer: event.id, start: in_window(event), at: in_window(event) }
}

fn is_held_by_another(event: PointerEvent) -> Bool {
  @drag is some(held) and held.pointer != event.id
}

// A press takes hold of what's under it. On a free strap, it moves the selected item there.
pub fn press_bench(event: PointerEvent) {
  if event.button != 0 or is_held_by_another(event) { return }
  point = on_bench(event) else return
  if workshop.selected is some(item) and strap_at(workshop.design, item, point) is some(spot) {
    workshop.attach(item, spot)
    begin(:item(item), event)
  } else if grip_at(workshop.design, point) is some(grip) {
    if grip is :item(item) { workshop.select(item) }
    begin(grip, event)
  } else {
    workshop.select(none)
  }
}

pub fn move(event: PointerEvent) {
  point = on_bench(event) else return
  @is_over_grip = grip_at(@preview, point) is not none
  held = @drag else return
  at = in_window(event)
  if held.pointer != event.id or (not @has_dragged and (at - held.start).length() < click_slop) {
    return
  }

  @has_dragged = true
  @drag = Drag { ..held, at, target: point, is_outside: is_outside_bench(at) }
}

pub fn release(event: PointerEvent) {
  if is_held_by_another(event) { return }
  if @carried is some(item) { workshop.select(item) }
  workshop.replace_design(@preview)
  @drag = none
}

pub fn cancel() { @drag = none }

// The browser ends a drag from a button with a click on it, which mustn't count as a pick.
pub fn caused(click: PointerEvent) -> Bool { @has_dragged and click.click_count > 0 }

task drop_on_leaving {
  loop {
    await Window.wait_for(["blur"])
    cancel()
  }
}
