// The keyboard's shortcuts.
import test_tabs { css, open_tab }
import ./helpers/playing { go_back, launch }
import ./helpers/reading { aboard, starter_items }

with test_tabs

test "the keys put an item back and undo that, but don't change the board while it's at sea" {
  tab = open_tab("/")
  tab.click("Sliding iron, on the board")
  tab.press("delete")
  expect aboard(tab).size == 2
  tab.press("ctrl+z")
  expect aboard(tab) == starter_items
  launch(tab)
  tab.press("ctrl+shift+z")
  tab.press("k")
  expect tab.is_visible("Play")
  go_back(tab)
  expect aboard(tab) == starter_items
  tab.press("ctrl+shift+z")
  expect aboard(tab).size == 2
}

test "Delete puts a thing back while the Place list has the focus" {
  tab = open_tab("/")
  tab.click("Tea tray")
  tab.press_in("Place", "delete")
  expect aboard(tab) == starter_items
  tab.click("Undo")
  expect aboard(tab).has("Tea tray") and tab.value("Place") == "Beneath, 15 cm back"
}

test "the workshop's keys work on every kind of control" {
  tab = open_tab("/")
  tab.click("Tea tray")
  beach = css("[role=tab][aria-selected=true]")
  for control in [beach, "Strip it", "Rubber duck", "Nose bend", "Tilt", "Put back", "Place"] {
    for key in ["delete", "backspace", "ctrl+shift+z"] {
      tab.press_in(control, key)
      expect aboard(tab) == starter_items
      tab.press("ctrl+z")
      expect aboard(tab).has("Tea tray")
    }

    tab.press_in(control, "ctrl+z")
    expect aboard(tab) == starter_items
    tab.click("Tea tray")
    tab.press_in(control, "escape")
    expect tab.is_visible("Raid the basket")
    tab.click("Tea tray, on the board")
  }
}
