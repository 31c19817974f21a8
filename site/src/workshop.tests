// Building a board with clicks and sliders, and undoing that.
import test_tabs { css, open_tab }
import ./helpers/pointing { stroke }
import ./helpers/reading { aboard, starter_items }
import ./vector { Vector }

with test_tabs

test "the sliders bend the nose and open the legs" {
  tab = open_tab("/")
  expect tab.texts(css("output")) == ["0°", "20°"]
  tab.type("Nose bend", "25")
  tab.type("Legs open", "40")
  expect tab.texts(css("output")) == ["25°", "40°"]
}

test "an item is strapped on once, however often it's picked, and can be put back" {
  tab = open_tab("/")
  tab.click("Rubber duck")
  tab.click("Rubber duck, on the board")
  expect aboard(tab) == ["Detergent jug", "Lemonade bottle", "Rubber duck", "Sliding iron"]
  expect tab.value("Place") == "Beneath, in the middle"
  tab.click("Put back")
  expect aboard(tab) == starter_items and tab.is_visible("Raid the basket")
}

test "the whole basket fits on the board" {
  tab = open_tab("/")
  tab.click("Strip it")
  for label in tab.texts(css(".basket button")) { tab.click(label) }
  expect aboard(tab).size == 12
}

test "only the places that are free and suit the item are offered" {
  tab = open_tab("/")
  tab.click("Doorstop brick")
  expect tab.count(css("option")) == 17
  tab.type("Place", "On top, at the tail")
  tab.click("Sliding iron, on the board")
  expect tab.value("Place") == "On top, 15 cm back" and tab.count(css("option")) == 6
  tab.click("Doorstop brick, on the board")
  expect tab.value("Place") == "On top, at the tail"
}

test "a tray has a tilt and the iron has a spring" {
  tab = open_tab("/")
  tab.click("Tea tray")
  tab.type("Tilt", "-7")
  tab.click("Sliding iron, on the board")
  tab.click("Stiff")
  expect tab.texts(css(".segmented [aria-pressed=true]")) == ["Stiff"]
    and not tab.is_visible("Tilt")
  tab.click("Tea tray, on the board")
  expect tab.value("Tilt") == "-7" and not tab.is_visible("Stiff")
}

test "Undo and Redo step through the changes" {
  tab = open_tab("/")
  expect tab.is_disabled("Undo")
  tab.type("Nose bend", "25")
  tab.click("Strip it")
  expect aboard(tab) == [] and tab.value("Nose bend") == "0"
  tab.click("Undo")
  expect aboard(tab) == starter_items and tab.value("Nose bend") == "25"
  tab.click("Undo")
  expect tab.value("Nose bend") == "0" and tab.is_disabled("Undo")
  tab.click("Redo")
  expect tab.value("Nose bend") == "25"
}

test "one sweep of a slider is one step to undo" {
  tab = open_tab("/")
  for x in [60.0, 120.0] {
    points = [x, x + 10.0, x + 20.0].map(across => Vector { x: across, y: 8.0 })
    stroke(tab, "Nose bend", points, is_finger: false)
  }

  tab.click("Undo")
  expect tab.value("Nose bend") != "0"
  tab.click("Undo")
  expect tab.value("Nose bend") == "0" and tab.is_disabled("Undo")
}
