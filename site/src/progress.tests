// What the browser remembers through a reload, and shares between tabs.
import json
import test_tabs { BrowserTab, css, open_blank_tab, open_tab }
import ./helpers/playing {
  go_back, launch, launch_with_nose, new_tab, set_unseen_spring, skip, take_and_launch, visit_beach,
}
import ./helpers/reading { aboard, changes, starter_items }
import ./helpers/samples { duck_link }

with test_tabs

test "a reload keeps the board, the beach and a ride that wasn't watched to its end" {
  tab = open_tab("/")
  launch_with_nose(tab, 20)
  tab.reload()
  expect tab.value("Nose bend") == "20" and tab.texts(css(".best")) == ["Best here: 35.1 m"]
  tab.click("Strip it")
  tab.click("Undo")
  visit_beach(tab, "The Mangle")
  tab.reload()
  expect tab.value("Nose bend") == "20" and tab.count(css(".best")) == 0
  expect tab.texts(css(".goals li"))
    == ["Ride 20 m", "Ride 55 m", "Ride 45 m without bending the nose up"]
}

test "a change that's undone and redone is still there after a reload" {
  tab = open_tab("/")
  tab.click("Strip it")
  tab.click("Undo")
  tab.click("Redo")
  tab.reload()
  expect aboard(tab).size == 0 and tab.is_visible("Rubber duck")
}

test "the best board can be rebuilt" {
  tab = open_tab("/")
  launch_with_nose(tab, 20)
  go_back(tab)
  expect not tab.is_visible("Rebuild that board")
  tab.click("Strip it")
  tab.click("Rebuild that board")
  expect tab.value("Nose bend") == "20" and aboard(tab).size == 3
}

test "the board that's rebuilt is the one that beat the last best, and rides as far again" {
  tab = open_tab("/")
  for degrees in [0, 20, 1] {
    launch_with_nose(tab, degrees)
    go_back(tab)
  }

  tab.click("Rebuild that board")
  expect tab.value("Nose bend") == "20" and tab.texts(css(".best")) == ["Best here: 35.1 m"]
  launch(tab)
  skip(tab)
  expect tab.texts(css(".distance")) == ["35.1 m"]
}

test "the best board is offered even if only an unseen spring differs, and brings that back" {
  tab = new_tab()
  take_and_launch(tab, duck_link)
  go_back(tab)
  expect not tab.is_visible("Rebuild that board")
  set_unseen_spring(tab, "Stiff")
  expect changes(tab) == []
  for button in ["Rebuild that board", "Sliding iron"] { tab.click(button) }
  expect tab.texts(css("[aria-label=Spring] [aria-pressed=true]")) == ["Lively"]
}

test "changing the beach at sea launches the same board there" {
  tab = open_tab("/")
  launch_with_nose(tab, 0)
  skip(tab)
  visit_beach(tab, "Long Rinse")
  expect tab.texts(css(".clock")) == ["0.0 s"]
  skip(tab)
  expect tab.texts(css(".best")) == ["Best here: 18.2 m"]
}

test "two tabs add to one logbook, and each keeps its own board and beach" {
  (first, second) = (open_tab("/"), open_tab("/"))
  launch_with_nose(first, 20)
  expect second.value("Nose bend") == "0"
  visit_beach(second, "Long Rinse")
  launch_with_nose(second, 0)
  go_back(first)
  expect first.value("Nose bend") == "20" and first.texts(css(".best")) == ["Best here: 35.1 m"]
  visit_beach(first, "Long Rinse")
  expect first.texts(css(".best")) == ["Best here: 18.2 m"]
}

test "trying a friend's board in another tab doesn't take the place of the one being built" {
  own = open_tab("/")
  own.click("Tea tray")
  other = open_tab(duck_link)
  other.click("Tinker with this one instead")
  other.close()
  own.reload()
  expect aboard(own) == ["Detergent jug", "Lemonade bottle", "Tea tray", "Sliding iron"]
}

fn board_and_beach(tab: BrowserTab) -> List<Text> {
  tab.texts(css(".aboard, .slider output, [role=tab][aria-selected=true]"))
}

test "a tab that has chosen only a beach keeps it, and reloads with the newest board" {
  first = new_tab()
  visit_beach(first, "Long Rinse")
  second = new_tab()
  second.click("Strip it")
  visit_beach(second, "Suds Bay")
  expect aboard(first) == starter_items
  first.reload()
  expect board_and_beach(first) == ["Long Rinse", "0°", "0°"] and first.is_disabled("Undo")
}

test "however a tab's board and beach were chosen, no other tab changes what it reloads" {
  set_time_limit(2m)
  (first, second, idle) = (open_tab("/"), open_tab("/"), open_tab("/"))
  visit_beach(first, "Long Rinse")
  buttons = each(
    "Rubber duck",
    "Strip it,Undo",
    "Strip it,Undo,Redo",
    "Put it in the sea,Back to the basket,Strip it,Rebuild that board",
  )
  for button in buttons.split(',') { first.click(button) }

  second.type("Nose bend", "7")
  visit_beach(second, "The Mangle")
  for tab in [first, second] {
    before = board_and_beach(tab)
    tab.reload()
    expect board_and_beach(tab) == before
  }

  // A tab that has chosen nothing gets what was chosen last.
  idle.reload()
  expect board_and_beach(idle) == board_and_beach(second)
  expect board_and_beach(open_tab("/")) == board_and_beach(second)
}

// Such a board would ride differently from its own link.
test "a saved board with a tilted float is replaced by the starter" {
  tab = open_blank_tab()
  var design = Design()
  design.attach(:dustpan, :deck(5))
  design.tilt(:dustpan, 10)
  name = each("saucepan", "jug")
  tab.store(:local, "ironing-board.design", json.encode(design).replace("dustpan", name))
  tab.visit("/")
  expect aboard(tab).size == if name == "saucepan" { 1 } else { 3 }
}

test "a saved board that breaks the rules is replaced by the starter" {
  tab = open_blank_tab()
  var design = Design()
  design.attach(:iron, :deck(5))

  // The iron may go at station 4, but station 8 is on the nose.
  station = each("4", "8")
  tab.store(:local, "ironing-board.design", json.encode(design).replace("5", station))
  tab.visit("/")
  expect aboard(tab).size == if station == "4" { 1 } else { 3 }
}
