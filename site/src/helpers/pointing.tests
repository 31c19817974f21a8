// Presses and drags, by mouse or by finger.
import test_tabs { BrowserTab, css }
import ./pixels { bench_pixel }
import ../vector { Vector }

// Presses at the first of these points of a control, moves through the rest, and lets go. With
// `onto`, the rest are points of that element.
pub fn stroke(
  tab: BrowserTab,
  target: Str,
  points: [Vector],
  onto: Str? = none,
  is_finger: Bool = true,
) {
  if is_finger {
    tab.finger_down(target, points[0].x, points[0].y)
    for point in points[1..] { tab.finger_move(onto else target, point.x, point.y) }
    tab.finger_up()
  } else {
    tab.point_at(target, points[0].x, points[0].y)
    tab.pointer_down()
    for point in points[1..] { tab.point_at(onto else target, point.x, point.y) }
    tab.pointer_up()
  }
}

// Moves the mouse to a point on the bench, in meters from the middle of the board.
pub fn point_on_bench(tab: BrowserTab, x: F64, y: F64) {
  pixel = bench_pixel(tab, x, y)
  tab.point_at(css("#bench"), pixel.x, pixel.y)
}

// Drags a thing from the basket to the strap "On top, 15 cm forward", and doesn't let go.
pub fn hold_over_strap(tab: BrowserTab, button: Str) {
  tab.hover(button)
  tab.pointer_down()
  point_on_bench(tab, 0.16, 0.12)
}
