// Taking back one change, as the page does it.
import test_tabs { BrowserTab, css, role }
import ./helpers/playing { go_back, launch, new_phone, new_tab, skip, take_and_launch, try_noses }
import ./helpers/pointing { hold_over_strap }
import ./helpers/reading { aboard, changes, distances, numbers, pegs_of, pins, starter_items }

with test_tabs

// Selects a thing that's aboard, and says where it is.
fn place_of(tab: BrowserTab, label: Str) -> Text {
  tab.click("{label}, on the board")
  tab.value("Place")
}

// The starter is try 1, and has since been given the tea tray and then a nose of 20°.
fn with_two_changes(take tab: BrowserTab) -> BrowserTab {
  try_noses(tab, [0])
  tab.click("Tea tray")
  tab.type("Nose bend", "20")
  tab
}

fn after_try_at_mangle() -> BrowserTab {
  tab = new_tab()
  take_and_launch(
    tab,
    "/?beach=mangle&board=20~20~stiff~jug.11.0~lemonade.16.0~tea_tray.12.5~iron.3.0",
  )
  go_back(tab)
  expect tab.texts(css("td.try-number, td.try-distance")) == ["Try 1", "45.9 m"]
  tab
}

test "pressing a change takes back that one alone, and in a result it's plain text" {
  tab = with_two_changes(new_tab())
  expect tab.is_visible("Press one to take it back.")
  tab.click("Tea tray added")
  for _ in 0..2 {
    expect aboard(tab) == starter_items and tab.value("Nose bend") == "20"
    expect changes(tab) == ["Since try 1", "Nose 0° → 20°"] and numbers(tab) == [1]
    tab.reload()
  }

  expect tab.count(role(:button, "Nose 0° → 20°")) == 1
  launch(tab)
  skip(tab)
  expect distances(tab)[0] == "35.1 m" and changes(tab) == ["Since try 1", "Nose 0° → 20°"]
  expect tab.count(role(:button, "Nose 0° → 20°")) == 0
  expect not tab.is_visible("Press one to take it back.")
}

test "a change is reached by Tab, and Ctrl+Z works straight after it's taken back" {
  tab = with_two_changes(new_tab())
  for _ in 0..10 {
    if not tab.is_focused("Nose 0° → 20°") { tab.press("tab") }
  }

  tab.press(each("enter", "space"))
  expect tab.value("Nose bend") == "0" and aboard(tab).has("Tea tray")
  tab.press("ctrl+z")
  expect tab.value("Nose bend") == "20" and aboard(tab).has("Tea tray")
  expect changes(tab) == ["Since try 1", "Nose 0° → 20°", "Tea tray added"]
  tab.press("ctrl+shift+z")
  expect tab.value("Nose bend") == "0" and aboard(tab).has("Tea tray")

  // Tab goes on to the change that's left, and the keys still work once the whole card has gone.
  tab.press("tab")
  expect tab.is_focused("Tea tray added")
  tab.press("enter")
  expect changes(tab) == [] and tab.is_focused(css(".findings"))
  tab.press("ctrl+z")
  expect changes(tab) == ["Since try 1", "Tea tray added"]
}

test "after a change is taken back, the rival is chosen as always" {
  tab = with_two_changes(new_tab())
  launch(tab)
  go_back(tab)
  expect changes(tab)[0] == "Since try 1"
  tab.click("Nose 0° → 20°")
  expect changes(tab) == ["Since try 2", "Nose 20° → 0°"]
  tab.click("Compare try 1")
  expect changes(tab) == ["Since try 1", "Tea tray added"]
  tab.click("Tea tray added")
  expect aboard(tab) == starter_items and tab.texts(css("output")) == ["0°", "20°"]
  expect pins(tab) == ["Try 1"]
  expect changes(tab) == ["Since try 2", "Nose 20° → 0°", "Tea tray taken off"]
}

test "a thing that was moved returns to its strap, and keeps its present tilt" {
  tab = after_try_at_mangle()
  tab.click("Tea tray, on the board")
  tab.type("Place", "Beneath, in the middle")
  tab.type("Tilt", "10")
  tab.type("Legs open", "0")
  tab.click("Sliding iron, on the board")
  tab.click("Slack")
  tab.click("Tea tray moved")
  expect place_of(tab, "Tea tray") == "Beneath, 15 cm back" and tab.value("Tilt") == "10"
  tab.click("Spring stiff → slack")
  expect changes(tab) == ["Since try 1", "Legs 20° → 0°", "Tea tray tilt 5° → 10°"]
  launch(tab)
  skip(tab)
  expect distances(tab) == ["56.8 m", "10.9 m further than try 1"] and numbers(tab) == [2, 1]
  expect pegs_of(tab, 1) == ["20 m", "55 m"] and pegs_of(tab, 2) == ["20 m"]
}

test "a stripped board is built again one change at a time, and is the same try" {
  tab = after_try_at_mangle()
  tab.click("Strip it")
  tab.click("Sliding iron taken off")
  expect aboard(tab) == ["Sliding iron"] and place_of(tab, "Sliding iron") == "On top, 15 cm back"
  expect tab.texts(css("[aria-label=Spring] [aria-pressed=true]")) == ["Stiff"]
  tab.click("Tea tray taken off")
  expect place_of(tab, "Tea tray") == "Beneath, 15 cm back" and tab.value("Tilt") == "5"
  others = [
    "Nose 20° → 0°",
    "Legs 20° → 0°",
    "Detergent jug taken off",
    "Lemonade bottle taken off",
  ]
  for words in others { tab.click(words) }
  expect changes(tab) == []
  launch(tab)
  skip(tab)
  expect distances(tab) == ["45.9 m"] and numbers(tab) == [1]
}

test "on a phone, a tap takes a change back, and nothing spills off the page" {
  tab = with_two_changes(new_phone(height: 800))
  expect not tab.overflows_horizontally(css("html"))
    and tab.bounding_box("Tea tray added").height >= 36.0
  tab.tap("Tea tray added")
  expect aboard(tab) == starter_items and tab.value("Nose bend") == "20"
  expect not tab.overflows_horizontally(css("html"))
}

test "a thing whose strap is taken stays where it is, with a notice and no step to undo" {
  tab = after_try_at_mangle()
  tab.click("Sliding iron, on the board")
  tab.click("Slack")
  tab.click("Put back")
  tab.click("Doorstop brick")
  tab.reload()
  expect place_of(tab, "Doorstop brick") == "On top, 15 cm back"
  saved = tab.stored(:local, "ironing-board.design")
  tab.click("Detergent jug, on the board")
  for _ in 0..2 { tab.click("Sliding iron taken off") }
  notice = "Doorstop brick is on that strap (On top, 15 cm back). Move it first."
  expect tab.is_visible(notice) and tab.count("Select it") == 1
  expect changes(tab) == ["Since try 1", "Sliding iron taken off", "Doorstop brick added"]
  expect tab.is_disabled("Undo") and tab.stored(:local, "ironing-board.design") == saved
  tab.click("Select it")
  expect tab.texts(css(".item-settings h2")) == ["Doorstop brick"]

  for words in ["Sliding iron taken off", "Doorstop brick added"] { tab.click(words) }
  expect not tab.is_visible(notice)
  tab.click("Sliding iron taken off")
  expect changes(tab) == []
}

test "the notice goes when the board is changed by hand, or launched" {
  tab = new_tab()
  try_noses(tab, [0])
  for button in ["Strip it", "Doorstop brick", "Sliding iron taken off"] { tab.click(button) }
  expect tab.is_visible("Select it")
  tab.click(each("Put back", "Put it in the sea"))
  expect not tab.is_visible("Select it")
}

test "taking back a setting is its own step to undo, even while its slider is in hand" {
  tab = after_try_at_mangle()
  tab.click("Tea tray, on the board")
  (slider, was, words) = each(
    ("Nose bend", "20", "Nose 20° → 12°"),
    ("Legs open", "20", "Legs 20° → 12°"),
    ("Tilt", "5", "Tea tray tilt 5° → 12°"),
  )
  tab.type(slider, "12")
  tab.click(words)
  expect tab.value(slider) == was
  tab.press("ctrl+z")
  expect tab.value(slider) == "12"
  tab.press("ctrl+z")
  expect tab.value(slider) == was
}

test "a double-click takes back one change, and not the one that slides under the mouse" {
  tab = with_two_changes(new_tab())
  tab.resize(1280, 800)
  tab.double_click("Nose 0° → 20°")
  expect changes(tab) == ["Since try 1", "Tea tray added"]
}

test "a second Enter doesn't take back the same words of the next try" {
  tab = new_tab()
  for place in ["Beneath, at the tail", "Beneath, in the middle"] {
    tab.click("Detergent jug, on the board")
    tab.type("Place", place)
    launch(tab)
    go_back(tab)
  }

  expect changes(tab) == ["Since try 1", "Detergent jug moved"]
  tab.press_in("Detergent jug moved", "enter")
  tab.press("enter")
  expect changes(tab) == ["Since try 2", "Detergent jug moved"]
  expect tab.value("Place") == "Beneath, at the tail"
}

test "a press in the middle of a drag ends the drag, and changes nothing else" {
  tab = with_two_changes(new_tab())
  hold_over_strap(tab, "Rubber duck")
  expect changes(tab).has("Rubber duck added")
  tab.press_in("Tea tray added", "enter")
  tab.pointer_up()
  expect changes(tab) == ["Since try 1", "Nose 0° → 20°"]
}

fn all_but_the_board(tab: BrowserTab) -> List<Text?> {
  ["tries", "logbook", "shelf"].map(name => tab.stored(:local, "ironing-board.{name}"))
}

test "taking changes back leaves the tries, the pin, the logbook, the board set aside and another tab alone" {
  tab = after_try_at_mangle()
  tab.click("Compare try 1")
  other = new_tab()
  other.type("Nose bend", "5")
  tab.click("Strip it")
  saved = all_but_the_board(tab)
  expect saved.all(it => it is not none)
  for words in changes(tab)[1..] {
    tab.click(words)
    expect all_but_the_board(tab) == saved
  }

  // Each tab takes back from its own board.
  expect changes(tab) == [] and changes(other) == ["Since try 1", "Nose 20° → 5°"]
  other.type("Legs open", "0")
  other.click("Nose 20° → 5°")
  tab.reload()
  expect changes(tab) == [] and changes(other) == ["Since try 1", "Legs 20° → 0°"]
}
