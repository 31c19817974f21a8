// Taps that slip, and swipes that scroll.
import test_tabs { BrowserTab, css, open_blank_tab }
import ./try_list { new_tab }
import ./vector { Vector }

with test_tabs

pub fn new_phone(address: Str = "/", browser: Str = "tab") -> BrowserTab {
  tab = open_blank_tab(browser: browser)
  tab.add_touch_screen()
  tab.resize(390, 844)
  tab.visit(address)
  tab.set_frame_rate(5)
  tab
}

// Presses at the first of these points of a control, moves through the rest, and lets go.
fn stroke(tab: BrowserTab, target: Str, points: [Vector], is_finger: Bool = true) {
  if is_finger {
    tab.finger_down(target, points[0].x, points[0].y)
    for point in points[1..] { tab.finger_move(target, point.x, point.y) }
    tab.finger_up()
  } else {
    tab.point_at(target, points[0].x, points[0].y)
    tab.pointer_down()
    for point in points[1..] { tab.point_at(target, point.x, point.y) }
    tab.pointer_up()
  }
}

const slip = [Vector { x: 20.0, y: 30.0 }, Vector { x: 28.0, y: 30.0 }]

test "a tap in the basket that slips 8 pixels selects the tray, and straps the duck on" {
  is_finger = each(true, false)
  tab = if is_finger { new_phone() } else { new_tab() }
  tab.click("Tea tray")
  tab.type("Tilt", "10")
  tab.click("Detergent jug, on the board")
  stroke(tab, "Tea tray, on the board", slip, is_finger: is_finger)
  expect tab.texts(css(".item-settings h2")) == ["Tea tray"]
  expect tab.value("Place") == "Beneath, 15 cm back" and tab.value("Tilt") == "10"
  stroke(tab, "Rubber duck", slip, is_finger: is_finger)
  expect tab.is_visible("Rubber duck, on the board")
}
