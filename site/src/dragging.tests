// Drags by mouse and by finger, and presses in the basket that slip.
import test_tabs { BrowserTab, css, open_tab }
import ./gauges { Gauge }
import ./helpers/pixels { bench_pixel, chart_of, color_on_bench }
import ./helpers/playing { launch, new_phone, new_tab }
import ./helpers/pointing { hold_over_strap, point_on_bench, stroke }
import ./helpers/reading { aboard, starter_items }

with test_tabs

const brick_red = (0xb9, 0x57, 0x3e)

test "an item that's dragged from the basket is drawn where it's dropped" {
  tab = open_tab("/")
  tab.hover("Doorstop brick")
  tab.pointer_down()
  point_on_bench(tab, 0.7, -0.6)
  expect tab.count(css(".carried")) == 1
  point_on_bench(tab, 0.16, 0.12)
  expect tab.count(css(".carried")) == 0
  tab.pointer_up()
  expect tab.value("Place") == "On top, 15 cm forward"
  expect color_on_bench(tab, 0.18, 0.05) == brick_red

  // Pressing a free strap moves it there.
  point_on_bench(tab, 0.0, -0.085)
  tab.pointer_down()
  tab.pointer_up()
  expect tab.value("Place") == "Beneath, in the middle"
  expect color_on_bench(tab, 0.03, -0.05) == brick_red
    and color_on_bench(tab, 0.18, 0.05) != brick_red
}

test "a drag that misses the board attaches nothing, and one off the board puts the item back" {
  tab = open_tab("/")
  tab.drag("Rubber duck", css("h1"))
  expect aboard(tab) == starter_items and tab.is_disabled("Undo")
  point_on_bench(tab, -0.35, -0.1)
  tab.pointer_down()
  point_on_bench(tab, 0.7, -0.6)
  tab.pointer_up()
  expect aboard(tab) == ["Lemonade bottle", "Sliding iron"]
  tab.press_in("Rubber duck", "enter")
  expect aboard(tab).has("Rubber duck")
}

fn drag_out_and_back(tab: BrowserTab, button: Str) {
  hold_over_strap(tab, button)
  tab.hover(button)
  tab.pointer_up()
}

test "a drag that comes back to its own button isn't a click, but the next press is" {
  tab = new_tab()
  tab.click("Tea tray")
  tab.type("Tilt", "10")
  drag_out_and_back(tab, css(".basket button", text: "Tea tray"))
  expect aboard(tab) == starter_items
  tab.click("Undo")
  expect aboard(tab).has("Tea tray") and tab.value("Tilt") == "10"

  drag_out_and_back(tab, css(".basket button", text: "Rubber duck"))
  expect not aboard(tab).has("Rubber duck")
  tab.click("Rubber duck")
  expect aboard(tab).has("Rubber duck")
}

test "a thing that's dropped in the basket isn't caught by a foot just above it" {
  tab = open_tab("/")
  tab.type("Legs open", "40")
  point_on_bench(tab, -0.35, -0.1)
  tab.pointer_down()
  tab.point_at("Dustpan", 34.0, 20.0)
  tab.pointer_up()
  expect aboard(tab) == ["Lemonade bottle", "Sliding iron"]
}

test "a thing that's carried anywhere outside the picture is off the board" {
  set_time_limit(2m)
  tab = open_tab("/")
  tab.resize(each(1280, 390), 800)
  tab.type("Nose bend", "45")
  tab.type("Legs open", "40")
  tab.scroll_by(css("h1"), 0.0, -2000.0)
  box = tab.bounding_box(css("#bench"))
  point_on_bench(tab, -0.35, -0.1)
  tab.pointer_down()
  for eighths in 0..=8 {
    (x, y) = (box.width * F64(eighths) / 8.0, box.height * F64(eighths) / 8.0)
    for (across, down) in [(x, -2.0), (x, box.height + 2.0), (-2.0, y), (box.width + 2.0, y)] {
      tab.point_at(css("#bench"), across, down)
      expect not aboard(tab).has("Detergent jug")
    }
  }

  // A foot can still be reached from inside.
  point_on_bench(tab, 0.245, -0.74)
  tab.pointer_up()
  expect tab.value("Place") == "On the front foot"
}

test "bending the nose by its handle is one step to undo" {
  tab = open_tab("/")
  point_on_bench(tab, 0.84, 0.0)
  tab.pointer_down()
  point_on_bench(tab, 0.85, 0.1)
  point_on_bench(tab, 0.85, 0.2)
  tab.pointer_up()
  expect tab.value("Nose bend") == "22"
  tab.click("Undo")
  expect tab.value("Nose bend") == "0" and tab.is_disabled("Undo")
}

test "a drag that's interrupted changes nothing" {
  tab = open_tab("/")
  hold_over_strap(tab, "Rubber duck")
  expect aboard(tab).has("Rubber duck")
  tab.press("escape")
  tab.pointer_up()
  expect aboard(tab) == starter_items

  (jug, away) = (bench_pixel(tab, -0.35, -0.1), bench_pixel(tab, 0.7, -0.6))
  tab.finger_down(css("#bench"), jug.x, jug.y)
  tab.finger_move(css("#bench"), away.x, away.y)
  expect not aboard(tab).has("Detergent jug")
  tab.cancel_touch()
  expect aboard(tab) == starter_items and tab.is_disabled("Undo")
}

test "a right click changes nothing on anything that can be dragged" {
  tab = new_tab()
  tab.click("Sliding iron, on the board")
  point_on_bench(tab, 0.0, 0.085)
  expect_no_change_by_right_click(tab, css("#bench"))
  expect_no_change_by_right_click(tab, "Rubber duck")
  launch(tab)
  tab.click("Pause")
  for gauge in Gauge.all { expect_no_change_by_right_click(tab, chart_of(gauge)) }
}

fn expect_no_change_by_right_click(tab: BrowserTab, target: Str) {
  before = tab.screen()
  tab.right_click(target)
  expect tab.screen() == before
}

test "a finger can drag a thing out of the basket" {
  tab = open_tab("/")
  tab.resize(390, 800)
  strap = bench_pixel(tab, 0.15, 0.09)
  stroke(tab, "Rubber duck", [Vector { x: 20.0, y: 20.0 }, strap], onto: css("#bench"))
  expect aboard(tab).has("Rubber duck") and tab.value("Place") == "On top, 15 cm forward"
}

// Makes every kind of drag that the page offers on a phone, and returns the screen after each.
fn drag_everything(is_finger: Bool) -> List<Text> {
  tab = new_tab(browser: if is_finger { "finger" } else { "mouse" })
  tab.resize(390, 800)
  var screens = List<Text>()
  for label in tab.texts(css(".basket button:not(.aboard)")) {
    strap = bench_pixel(tab, -0.6 + 0.15 * F64(screens.size), 0.09)
    points = [Vector { x: 20.0, y: 20.0 }, strap]
    stroke(tab, label, points, onto: css("#bench"), is_finger: is_finger)
    screens.push(tab.screen())
  }

  // These are the two handles and the jug.
  for (x, y) in [(0.84, 0.0), (-0.89, -0.34), (-0.35, -0.1)] {
    points = [bench_pixel(tab, x, y), bench_pixel(tab, x, -0.5)]
    stroke(tab, css("#bench"), points, is_finger: is_finger)
    screens.push(tab.screen())
  }

  launch(tab)
  for i, gauge in Gauge.all {
    points = [Vector { x: 20.0, y: 20.0 }, Vector { x: 100.0 + 50.0 * F64(i), y: 20.0 }]
    stroke(tab, chart_of(gauge), points, is_finger: is_finger)
    screens.push(tab.screen())
  }

  screens
}

test "every drag does the same with a finger as with a mouse" {
  set_time_limit(2m)
  screens = drag_everything(is_finger: false)
  expect Set.of(screens).size == 15
  for i, screen in drag_everything(is_finger: true) { expect screen == screens[i] }
}

test "a second finger doesn't disturb a drag" {
  tab = open_tab("/")
  (jug, nose, foot) =
    (bench_pixel(tab, -0.35, -0.1), bench_pixel(tab, 0.84, 0.0), bench_pixel(tab, 0.32, -0.45))
  tab.finger_down(css("#bench"), jug.x, jug.y)
  tab.finger_down(css("#bench"), nose.x, nose.y, finger: 2)
  tab.finger_move(css("#bench"), nose.x, nose.y - 80.0, finger: 2)
  tab.finger_up(finger: 2)
  tab.finger_move(css("#bench"), foot.x, foot.y)
  tab.finger_up()
  expect tab.value("Place") == "On the front foot" and tab.value("Nose bend") == "0"
}

test "a swipe that begins on the basket takes nothing off the board" {
  tab = open_tab("/")
  tab.resize(390, 800)
  swipe = [Vector { x: 20.0, y: 20.0 }, Vector { x: 20.0, y: -60.0 }]
  stroke(tab, "Sliding iron, on the board", swipe)
  expect aboard(tab) == starter_items
}

const slip = [Vector { x: 20.0, y: 30.0 }, Vector { x: 28.0, y: 30.0 }]

test "a tap in the basket that slips 8 pixels selects the tray, and straps the duck on" {
  is_finger = each(true, false)
  tab = if is_finger { new_phone() } else { new_tab() }
  tab.click("Tea tray")
  tab.type("Tilt", "10")
  tab.click("Detergent jug, on the board")
  stroke(tab, "Tea tray, on the board", slip, is_finger: is_finger)
  expect tab.texts(css(".item-settings h2")) == ["Tea tray"]
  expect tab.value("Place") == "Beneath, 15 cm back" and tab.value("Tilt") == "10"
  stroke(tab, "Rubber duck", slip, is_finger: is_finger)
  expect tab.is_visible("Rubber duck, on the board")
}

// What the page shows, and what it shows after an Undo.
fn before_and_after_undo(tab: BrowserTab) -> List<Text> {
  shown = tab.screen()
  tab.click("Undo")
  [shown, tab.screen()]
}

// A phone whose basket moves down at the next change, to make room for the offer to rebuild.
fn phone_about_to_shift(browser: Str) -> BrowserTab {
  tab = new_phone("/?beach=cove&board=5~5~lively", browser: browser)
  for button in ["Tinker with this one instead", "Rebuild the board you set aside"] {
    tab.click(button)
  }

  tab.scroll_by(css("h1"), 0.0, -2000.0)
  tab
}

test "any press that stays on a thing's button does just what a still one does" {
  set_time_limit(2m)
  (is_finger, target) =
    (each(true, false), each("Softener bottle", "Lemonade bottle, on the board"))
  still = phone_about_to_shift("still")
  still.click(target)
  expected = before_and_after_undo(still)
  still.close()

  // The page is at its top, so none of these scrolls it. A browser sends no click after a long one.
  tab = phone_about_to_shift("slipping")
  start = Vector { x: 8.0, y: 8.0 }
  for slips in [
    [(6, 0)][..], [(0, 12)], [(-6, -6)], [(14, 0)], [(20, 0)], [(40, 3)], [(0, 20)], [(35, 50)],
    [(30, 0), (0, 0)], [(8, 0), (8, 45)],
  ] {
    points = slips.map(((x, y)) => start + Vector { x: F64(x), y: F64(y) })
    stroke(tab, target, [start] + points, is_finger: is_finger)
    expect (slips, before_and_after_undo(tab)) == (slips, expected)
    if tab.is_visible("Rebuild the board you set aside") { tab.click("Redo") }
    tab.press("escape")
  }
}

test "a finger that slips off the button of a thing that's aboard leaves the board alone" {
  tab = new_phone()
  for x in [-3.0, -8.0, -40.0] {
    stroke(tab, "Sliding iron, on the board", [Vector { x: 3.0, y: 30.0 }, Vector { x, y: 30.0 }])
    expect aboard(tab).size == 3 and tab.is_disabled("Undo")
  }
}
