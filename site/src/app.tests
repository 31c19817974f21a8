import test_tabs { BrowserTab, css, open_tab, wait }
import ./bench { spot_name }
import ./design { all_spots }
import ./gauges { Gauge }
import ./helpers/pixels { bench_pixel, chart_of, color_on_bench, rgb_at }
import ./helpers/playing { go_back, launch, new_tab }
import ./helpers/pointing { hold_over_strap, point_on_bench, stroke }
import ./helpers/reading { aboard, starter_items }
import ./vector { Vector }

with test_tabs

test "the sliders bend the nose and open the legs" {
  tab = open_tab("/")
  expect tab.texts(css("output")) == ["0°", "20°"]
  tab.type("Nose bend", "25")
  tab.type("Legs open", "40")
  expect tab.texts(css("output")) == ["25°", "40°"]
}

test "an item is strapped on once, however often it's picked, and can be put back" {
  tab = open_tab("/")
  tab.click("Rubber duck")
  tab.click("Rubber duck, on the board")
  expect aboard(tab) == ["Detergent jug", "Lemonade bottle", "Rubber duck", "Sliding iron"]
  expect tab.value("Place") == "Beneath, in the middle"
  tab.click("Put back")
  expect aboard(tab) == starter_items and tab.is_visible("Raid the basket")
}

test "the whole basket fits on the board" {
  tab = open_tab("/")
  tab.click("Strip it")
  for label in tab.texts(css(".basket button")) { tab.click(label) }
  expect aboard(tab).size == 12
}

test "only the places that are free and suit the item are offered" {
  tab = open_tab("/")
  tab.click("Doorstop brick")
  expect tab.count(css("option")) == 17
  tab.type("Place", "On top, at the tail")
  tab.click("Sliding iron, on the board")
  expect tab.value("Place") == "On top, 15 cm back" and tab.count(css("option")) == 6
  tab.click("Doorstop brick, on the board")
  expect tab.value("Place") == "On top, at the tail"
}

// A test can't see where a list cuts its text off, so this allows 9 pixels a letter, where the
// places average about 8, and 48 for the padding and the arrow.
fn place_fits(tab: BrowserTab) -> Bool {
  tab.bounding_box("Place").width >= 9.0 * F64(tab.value("Place").size) + 48.0
}

test "the Place list has room to say that the tray is 15 cm back" {
  tab = open_tab("/")
  tab.click("Tea tray")
  expect tab.value("Place") == "Beneath, 15 cm back" and place_fits(tab)
}

test "the Place list has room for every place, in wide windows and narrow ones" {
  tab = open_tab("/")
  tab.resize(each(1280, 861, 390, 360), 800)
  tab.click("Strip it")
  tab.click("Tea tray")
  for spot in all_spots() {
    tab.type("Place", spot_name(spot))
    expect tab.value("Place") == spot_name(spot) and place_fits(tab)
  }

  expect not tab.overflows_horizontally(css("html, .item-settings"))
}

test "a tray has a tilt and the iron has a spring" {
  tab = open_tab("/")
  tab.click("Tea tray")
  tab.type("Tilt", "-7")
  tab.click("Sliding iron, on the board")
  tab.click("Stiff")
  expect tab.texts(css(".segmented [aria-pressed=true]")) == ["Stiff"]
    and not tab.is_visible("Tilt")
  tab.click("Tea tray, on the board")
  expect tab.value("Tilt") == "-7" and not tab.is_visible("Stiff")
}

test "Undo and Redo step through the changes" {
  tab = open_tab("/")
  expect tab.is_disabled("Undo")
  tab.type("Nose bend", "25")
  tab.click("Strip it")
  expect aboard(tab) == [] and tab.value("Nose bend") == "0"
  tab.click("Undo")
  expect aboard(tab) == starter_items and tab.value("Nose bend") == "25"
  tab.click("Undo")
  expect tab.value("Nose bend") == "0" and tab.is_disabled("Undo")
  tab.click("Redo")
  expect tab.value("Nose bend") == "25"
}

const brick_red = (0xb9, 0x57, 0x3e)

test "an item that's dragged from the basket is drawn where it's dropped" {
  tab = open_tab("/")
  tab.hover("Doorstop brick")
  tab.pointer_down()
  point_on_bench(tab, 0.7, -0.6)
  expect tab.count(css(".carried")) == 1
  point_on_bench(tab, 0.16, 0.12)
  expect tab.count(css(".carried")) == 0
  tab.pointer_up()
  expect tab.value("Place") == "On top, 15 cm forward"
  expect color_on_bench(tab, 0.18, 0.05) == brick_red

  // Pressing a free strap moves it there.
  point_on_bench(tab, 0.0, -0.085)
  tab.pointer_down()
  tab.pointer_up()
  expect tab.value("Place") == "Beneath, in the middle"
  expect color_on_bench(tab, 0.03, -0.05) == brick_red
    and color_on_bench(tab, 0.18, 0.05) != brick_red
}

test "a drag that misses the board attaches nothing, and one off the board puts the item back" {
  tab = open_tab("/")
  tab.drag("Rubber duck", css("h1"))
  expect aboard(tab) == starter_items and tab.is_disabled("Undo")
  point_on_bench(tab, -0.35, -0.1)
  tab.pointer_down()
  point_on_bench(tab, 0.7, -0.6)
  tab.pointer_up()
  expect aboard(tab) == ["Lemonade bottle", "Sliding iron"]
  tab.press_in("Rubber duck", "enter")
  expect aboard(tab).has("Rubber duck")
}

test "a thing that's dropped in the basket isn't caught by a foot just above it" {
  tab = open_tab("/")
  tab.type("Legs open", "40")
  point_on_bench(tab, -0.35, -0.1)
  tab.pointer_down()
  tab.point_at("Dustpan", 34.0, 20.0)
  tab.pointer_up()
  expect aboard(tab) == ["Lemonade bottle", "Sliding iron"]
}

test "a thing that's carried anywhere outside the picture is off the board" {
  set_time_limit(2m)
  tab = open_tab("/")
  tab.resize(each(1280, 390), 800)
  tab.type("Nose bend", "45")
  tab.type("Legs open", "40")
  tab.scroll_by(css("h1"), 0.0, -2000.0)
  box = tab.bounding_box(css("#bench"))
  point_on_bench(tab, -0.35, -0.1)
  tab.pointer_down()
  for eighths in 0..=8 {
    (x, y) = (box.width * F64(eighths) / 8.0, box.height * F64(eighths) / 8.0)
    for (across, down) in [(x, -2.0), (x, box.height + 2.0), (-2.0, y), (box.width + 2.0, y)] {
      tab.point_at(css("#bench"), across, down)
      expect not aboard(tab).has("Detergent jug")
    }
  }

  // A foot can still be reached from inside.
  point_on_bench(tab, 0.245, -0.74)
  tab.pointer_up()
  expect tab.value("Place") == "On the front foot"
}

test "bending the nose by its handle is one step to undo" {
  tab = open_tab("/")
  point_on_bench(tab, 0.84, 0.0)
  tab.pointer_down()
  point_on_bench(tab, 0.85, 0.1)
  point_on_bench(tab, 0.85, 0.2)
  tab.pointer_up()
  expect tab.value("Nose bend") == "22"
  tab.click("Undo")
  expect tab.value("Nose bend") == "0" and tab.is_disabled("Undo")
}

test "a drag that's interrupted changes nothing" {
  tab = open_tab("/")
  hold_over_strap(tab, "Rubber duck")
  expect aboard(tab).has("Rubber duck")
  tab.press("escape")
  tab.pointer_up()
  expect aboard(tab) == starter_items

  (jug, away) = (bench_pixel(tab, -0.35, -0.1), bench_pixel(tab, 0.7, -0.6))
  tab.finger_down(css("#bench"), jug.x, jug.y)
  tab.finger_move(css("#bench"), away.x, away.y)
  expect not aboard(tab).has("Detergent jug")
  tab.cancel_touch()
  expect aboard(tab) == starter_items and tab.is_disabled("Undo")
}

test "a finger can drag a thing out of the basket" {
  tab = open_tab("/")
  tab.resize(390, 800)
  strap = bench_pixel(tab, 0.15, 0.09)
  stroke(tab, "Rubber duck", [Vector { x: 20.0, y: 20.0 }, strap], onto: css("#bench"))
  expect aboard(tab).has("Rubber duck") and tab.value("Place") == "On top, 15 cm forward"
}

// Makes every kind of drag that the page offers on a phone, and returns the screen after each.
fn drag_everything(is_finger: Bool) -> List<Text> {
  tab = new_tab(browser: if is_finger { "finger" } else { "mouse" })
  tab.resize(390, 800)
  var screens = List<Text>()
  for label in tab.texts(css(".basket button:not(.aboard)")) {
    strap = bench_pixel(tab, -0.6 + 0.15 * F64(screens.size), 0.09)
    points = [Vector { x: 20.0, y: 20.0 }, strap]
    stroke(tab, label, points, onto: css("#bench"), is_finger: is_finger)
    screens.push(tab.screen())
  }

  // These are the two handles and the jug.
  for (x, y) in [(0.84, 0.0), (-0.89, -0.34), (-0.35, -0.1)] {
    points = [bench_pixel(tab, x, y), bench_pixel(tab, x, -0.5)]
    stroke(tab, css("#bench"), points, is_finger: is_finger)
    screens.push(tab.screen())
  }

  launch(tab)
  for i, gauge in Gauge.all {
    points = [Vector { x: 20.0, y: 20.0 }, Vector { x: 100.0 + 50.0 * F64(i), y: 20.0 }]
    stroke(tab, chart_of(gauge), points, is_finger: is_finger)
    screens.push(tab.screen())
  }

  screens
}

test "every drag does the same with a finger as with a mouse" {
  set_time_limit(2m)
  screens = drag_everything(is_finger: false)
  expect Set.of(screens).size == 15
  for i, screen in drag_everything(is_finger: true) { expect screen == screens[i] }
}

test "a swipe that begins on the basket takes nothing off the board" {
  tab = open_tab("/")
  tab.resize(390, 800)
  swipe = [Vector { x: 20.0, y: 20.0 }, Vector { x: 20.0, y: -60.0 }]
  stroke(tab, "Sliding iron, on the board", swipe)
  expect aboard(tab) == starter_items
}

test "a second finger doesn't disturb a drag" {
  tab = open_tab("/")
  (jug, nose, foot) =
    (bench_pixel(tab, -0.35, -0.1), bench_pixel(tab, 0.84, 0.0), bench_pixel(tab, 0.32, -0.45))
  tab.finger_down(css("#bench"), jug.x, jug.y)
  tab.finger_down(css("#bench"), nose.x, nose.y, finger: 2)
  tab.finger_move(css("#bench"), nose.x, nose.y - 80.0, finger: 2)
  tab.finger_up(finger: 2)
  tab.finger_move(css("#bench"), foot.x, foot.y)
  tab.finger_up()
  expect tab.value("Place") == "On the front foot" and tab.value("Nose bend") == "0"
}

test "the bath test weighs the board, and says whether it floats" {
  tab = open_tab("/")

  // The board is 5.045 kg and 5.521 liters. Its three things add 1.85 kg and 7.6 liters.
  expect tab.texts(css(".bath p")) == ["Weighs 6.9 kg, and can float 13.1 kg"]
  tab.click("Strip it")
  expect tab.texts(css(".bath [role=status]")) == ["Floats level"]
  tab.click("Doorstop brick")
  expect tab.texts(css(".bath p")) == ["Weighs 7.5 kg, and can float 6.7 kg"]
  expect tab.texts(css(".bath [role=status]")) == ["Sinks"]
  tab.type("Place", "Beneath, at the nose")
  tab.click("Detergent jug")
  tab.type("Place", "Beneath, at the tail")
  expect tab.texts(css(".bath [role=status]")) == ["Topples over"]
}

test "nothing spills off a phone, and the launch button is always in reach" {
  tab = open_tab("/")
  tab.resize(360, 700)
  for button in ["Put it in the sea", "Back to the basket"] {
    box = tab.bounding_box(button)
    expect not tab.overflows_horizontally(css("html")) and box.y + box.height <= 700.0
    tab.click(button)
  }
}

test "on a phone, no button lies over the board's picture" {
  tab = new_tab("/?beach=cove&board=45~40~lively~jug.8.0")
  tab.resize(390, each(664, 844))
  tab.click("Tinker with this one instead")
  tab.scroll_by(css("h1"), 0.0, -2000.0)
  expect tab.is_visible("Rebuild the board you set aside")
  for picture in ["#bench", "#sea"] {
    for button in tab.bounding_boxes(css("button")) {
      expect not button.overlaps(tab.bounding_box(css(picture)))
    }

    tab.click(css(".launch"))
  }
}

test "on a phone, each beach's name is clear of its tab's edges" {
  tab = open_tab("/")
  tab.resize(each(390, 360), 800)
  names = tab.bounding_boxes(css(".beach-name"))
  expect names.size == 5 and not tab.overflows_horizontally(css("[role=tablist], .beach-name"))
  for i, box in tab.bounding_boxes(css("[role=tab]")) {
    expect box.x + 4.0 <= names[i].x and names[i].x + names[i].width <= box.x + box.width - 4.0
  }
}

test "the keys put an item back and undo that, but don't change the board while it's at sea" {
  tab = open_tab("/")
  tab.click("Sliding iron, on the board")
  tab.press("delete")
  expect aboard(tab).size == 2
  tab.press("ctrl+z")
  expect aboard(tab) == starter_items
  launch(tab)
  tab.press("ctrl+shift+z")
  tab.press("k")
  expect tab.is_visible("Play")
  go_back(tab)
  expect aboard(tab) == starter_items
  tab.press("ctrl+shift+z")
  expect aboard(tab).size == 2
}

test "Delete puts a thing back while the Place list has the focus" {
  tab = open_tab("/")
  tab.click("Tea tray")
  tab.press_in("Place", "delete")
  expect aboard(tab) == starter_items
  tab.click("Undo")
  expect aboard(tab).has("Tea tray") and tab.value("Place") == "Beneath, 15 cm back"
}

test "the workshop's keys work on every kind of control" {
  tab = open_tab("/")
  tab.click("Tea tray")
  beach = css("[role=tab][aria-selected=true]")
  for control in [beach, "Strip it", "Rubber duck", "Nose bend", "Tilt", "Put back", "Place"] {
    for key in ["delete", "backspace", "ctrl+shift+z"] {
      tab.press_in(control, key)
      expect aboard(tab) == starter_items
      tab.press("ctrl+z")
      expect aboard(tab).has("Tea tray")
    }

    tab.press_in(control, "ctrl+z")
    expect aboard(tab) == starter_items
    tab.click("Tea tray")
    tab.press_in(control, "escape")
    expect tab.is_visible("Raid the basket")
    tab.click("Tea tray, on the board")
  }
}

test "a right click changes nothing on anything that can be dragged" {
  tab = new_tab()
  tab.click("Sliding iron, on the board")
  point_on_bench(tab, 0.0, 0.085)
  expect_no_change_by_right_click(tab, css("#bench"))
  expect_no_change_by_right_click(tab, "Rubber duck")
  launch(tab)
  tab.click("Pause")
  for gauge in Gauge.all { expect_no_change_by_right_click(tab, chart_of(gauge)) }
}

fn expect_no_change_by_right_click(tab: BrowserTab, target: Str) {
  before = tab.screen()
  tab.right_click(target)
  expect tab.screen() == before
}

test "clicking about at random never breaks the page" {
  set_time_limit(3m)
  tab = open_tab("/")
  tab.set_frame_rate(2)
  tab.run_random_steps(60)
}

test "the bath draws the heavy end lower, and the float that it hangs from in the water" {
  tab = open_tab("/")
  tab.click("Strip it")
  tab.click("Detergent jug")
  tab.type("Place", "On top, at the nose")
  tab.click("Doorstop brick")
  tab.type("Place", "On top, at the tail")
  wait(50ms)

  // The jug has to be half under to hold the rest up, so it's the jug that breaks the surface.
  box = tab.bounding_box(css("#bath"))
  above_surface = box.height / 2.0 - 0.11 * min(box.width / 1.9, box.height / 0.72)
  row = List.filled_by(80, i => {
    rgb_at(tab, css("#bath"), Vector { x: box.width / 2.0 - 60.0 + F64(i) * 1.5, y: above_surface })
  })

  expect row.has((0xff, 0x8a, 0x3d))
}

test "one sweep of a slider is one step to undo" {
  tab = open_tab("/")
  for x in [60.0, 120.0] {
    points = [x, x + 10.0, x + 20.0].map(across => Vector { x: across, y: 8.0 })
    stroke(tab, "Nose bend", points, is_finger: false)
  }

  tab.click("Undo")
  expect tab.value("Nose bend") != "0"
  tab.click("Undo")
  expect tab.value("Nose bend") == "0" and tab.is_disabled("Undo")
}
