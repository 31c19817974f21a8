// A press on the workshop's canvas or in the basket, which may become a drag. A drag changes
// nothing until it's let go, so one that's interrupted leaves the board as it was.
import browser
import page
import ./basket { Item }
import ./bench { Grip, bench_camera, dragged, grip_at, strap_at }
import ./vector { Vector }
import ./workshop

// A press that wanders fewer pixels than this is a click.
const click_slop = 5.0

// A press on a thing's button that doesn't become a drag picks that thing. `click_button` finishes
// the pick, or `lift_finger` does if a finger has slipped. The browser sends both of their events
// after the pointer has gone, so `tap_only` and `after_drag` last until the next press.
type Press =
  | idle
  // It holds something on the canvas, and becomes a drag once it wanders.
  | on_grip(grip: Grip, pointer: Int, start: Vector)
  // It holds a thing's button, and becomes a drag once it wanders off that.
  | on_button(tap: Tap, pointer: Int)
  // It began on a thing's button, and can't become a drag any more.
  | tap_only(Tap)
  | dragging(Drag)
  // A drag was dropped or given up, so a click that follows isn't a pick.
  | after_drag

// `corner` and `size` are the button's, and `scroll` is the page's, when it was pressed. `corner`
// and `start` are in pixels from the window's corner.
data Tap { item: Item, corner: Vector, size: Vector, scroll: F64, start: Vector, has_slipped: Bool }

// `at` is in pixels from the window's corner, and `target` is the same place on the bench.
data Drag { grip: Grip, pointer: Int, at: Vector, target: Vector, is_outside: Bool }

fn has_wandered(start: Vector, at: Vector) -> Bool { (at - start).length() >= click_slop }

fn Tap.is_on_button(self, at: Vector) -> Bool {
  0.0 <= at.x - @corner.x <= @size.x and 0.0 <= at.y - @corner.y <= @size.y
}

fn Tap.moved_to(self, at: Vector) -> Tap {
  Tap { ..self, has_slipped: @has_slipped or has_wandered(@start, at) }
}

var press = Press.idle

pub var is_over_grip = false

live drag: Drag? = if @press is :dragging(held) { held } else { none }

// The design as it would be if the drag ended now.
pub live preview = match @drag {
  some(held) => dragged(workshop.design, held.grip, held.target, is_outside: held.is_outside)
  none => workshop.design
}

live carried: Item? = if @drag?.grip is some(:item(item)) { item } else { none }

pub live highlighted = if @carried is none { workshop.selected } else { @carried }

// An item that's being carried and isn't near a strap, and where it is in the window.
pub live loose: (Item, Vector)? = match (@carried, @drag) {
  (some(item), some(held)) if not @preview.has(item) => (item, held.at)
  else => none
}

fn in_window(event: PointerEvent) -> Vector { Vector { x: event.client_x, y: event.client_y } }

fn on_bench(event: PointerEvent) -> Vector? {
  box = try page.rect("#bench")
  camera = bench_camera(Vector { x: box.width, y: box.height })
  camera.to_meters(in_window(event) - Vector { x: box.x, y: box.y })
}

fn is_outside_bench(at: Vector) -> Bool {
  box = page.rect("#bench") else return true
  not (0.0 <= at.x - box.x <= box.width and 0.0 <= at.y - box.y <= box.height)
}

fn is_held_by_another(event: PointerEvent) -> Bool {
  match @press {
    :on_grip(_, pointer, _) | :on_button(_, pointer) => pointer != event.id
    :dragging(held) => held.pointer != event.id
    :idle | :tap_only(_) | :after_drag => false
  }
}

pub fn press_button(item: Item, event: PointerEvent) {
  if event.button != 0 or is_held_by_another(event) { return }
  tap = Tap {
    item,
    corner: in_window(event) - Vector { x: event.x, y: event.y },
    size: Vector { x: event.width, y: event.height },
    scroll: window.scroll_y,
    start: in_window(event),
    has_slipped: false,
  }

  // A finger on a thing that's aboard only taps or scrolls, even if it slips off the button.
  may_drag = not (event.touch and workshop.design.has(item))
  @press = if may_drag { :on_button(tap, event.id) } else { :tap_only(tap) }
}

// A press takes hold of what's under it. On a free strap, it moves the selected item there.
pub fn press_bench(event: PointerEvent) {
  if event.button != 0 or is_held_by_another(event) { return }
  point = on_bench(event) else return
  if workshop.selected is some(item) and strap_at(workshop.design, item, point) is some(spot) {
    workshop.attach(item, spot)
    @press = :on_grip(:item(item), event.id, in_window(event))
  } else if grip_at(workshop.design, point) is some(grip) {
    if grip is :item(item) { workshop.select(item) }
    @press = :on_grip(grip, event.id, in_window(event))
  } else {
    workshop.select(none)
  }
}

pub fn move(event: PointerEvent) {
  target = on_bench(event) else return
  @is_over_grip = grip_at(@preview, target) is not none
  if is_held_by_another(event) { return }
  at = in_window(event)
  match @press {
    :on_grip(grip, _, start) => if has_wandered(start, at) { drag_to(target, grip, event) }
    :on_button(tap, _) if has_wandered(tap.start, at) and not tap.is_on_button(at) =>
      drag_to(target, :item(tap.item), event)
    :on_button(tap, pointer) => @press = :on_button(tap.moved_to(at), pointer)
    :tap_only(tap) => @press = :tap_only(tap.moved_to(at))
    :dragging(held) => drag_to(target, held.grip, event)
    :idle | :after_drag => {}
  }
}

fn drag_to(target: Vector, grip: Grip, event: PointerEvent) {
  at = in_window(event)
  @press = :dragging(Drag { grip, pointer: event.id, at, target, is_outside: is_outside_bench(at) })
}

// Drops what's being dragged, if anything is, and lets go.
pub fn release(event: PointerEvent) {
  if is_held_by_another(event) { return }
  if @carried is some(item) { workshop.select(item) }
  workshop.replace_design(@preview)
  cancel()
}

// Lets go without changing the board. A tap is kept for `lift_finger`, even if the browser has
// taken the finger to scroll with, since the page may have had nowhere to go.
pub fn cancel() {
  match @press {
    :on_grip(_, _, _) => @press = :idle
    :on_button(tap, _) => @press = :tap_only(tap)
    :dragging(_) => @press = :after_drag
    :idle | :tap_only(_) | :after_drag => {}
  }
}

// The browser ends a drag from a button with a click on it, which mustn't count as a pick. A click
// that's made by a key has a count of 0, and always picks.
pub fn click_button(item: Item, click: PointerEvent) {
  ends_a_drag = @press is :dragging(_) | :after_drag and click.click_count > 0
  if not ends_a_drag { workshop.pick(item) }
}

// A browser sends no click for a finger that has slipped far, so any that has slipped picks here.
pub fn lift_finger(item: Item, touch: TouchEvent) {
  :on_button(tap, _) | :tap_only(tap) = @press else return
  finger = touch.changed_touches.first() else return
  has_stayed = tap.is_on_button(Vector { x: finger.client_x, y: finger.client_y })
    and tap.scroll == window.scroll_y
  if tap.item == item and tap.has_slipped and has_stayed {
    // The pick may move the basket, so a click that did follow could land on something else.
    if touch.cancelable { touch.prevent_default() }
    workshop.pick(item)
  }
}

task drop_on_leaving {
  loop {
    await Window.wait_for(["blur"])
    cancel()
  }
}
