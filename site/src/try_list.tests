// The list of tries, as the page shows it.
import test_tabs { BrowserTab, css }
import ./helpers/playing {
  go_back, launch, launch_with_nose, new_tab, skip, tab_with_old_best, take_and_launch, try_noses,
  visit_beach,
}
import ./helpers/reading { aboard, changes, numbers, pegs_of, pegs_won, pins, rows }
import ./helpers/samples { daring_link, long_link }

with test_tabs

test "a launch is listed only when its result shows, with its distance, headline and pegs" {
  tab = new_tab()
  launch(tab)
  expect rows(tab) == [] and tab.has_text(css(".tries"), "is listed once its result shows")
  skip(tab)
  expect rows(tab) == ["Try 1, 5.7 m, It buried its nose"] and pegs_of(tab, 1) == []

  go_back(tab)
  launch_with_nose(tab, 20)
  expect numbers(tab) == [1]
  skip(tab)
  tab.type("Time", "0")
  expect rows(tab) == ["Try 2, 35.1 m, The wave left it behind", "Try 1, 5.7 m, It buried its nose"]
  expect pegs_of(tab, 1) == ["15 m"] and pegs_of(tab, 2) == []
}

test "a row has every peg that its board earns, even one that's been won already" {
  tab = new_tab()
  for link in [daring_link, long_link] { take_and_launch(tab, link) }
  skip(tab)
  expect tab.texts(css("td.try-distance")) == ["50.6 m", "36.3 m"]
  expect pegs_of(tab, 1) == ["15 m", "45 m"] and pegs_of(tab, 2) == ["15 m", "Dare"]
}

test "however a replay is left, its launch is listed" {
  var tab = new_tab()
  launch(tab)
  match each("back", "reload", "close") {
    "back" => go_back(tab)
    "reload" => tab.reload()
    else => {
      tab.close()
      tab = new_tab()
    }
  }

  expect rows(tab) == ["Try 1, 5.7 m, It buried its nose"]
}

test "Rebuild is one step to undo, a board that's launched again moves up, and each beach has its own list" {
  tab = new_tab()
  try_noses(tab, [0, 20])
  tab.click("Tea tray")
  launch(tab)
  skip(tab)
  tab.click("Rebuild try 1")
  expect tab.value("Nose bend") == "0" and aboard(tab).size == 3
  launch(tab)
  expect numbers(tab) == [3, 2, 1]
  skip(tab)
  expect numbers(tab) == [1, 3, 2]

  go_back(tab)
  tab.click("Undo")
  expect tab.value("Nose bend") == "20" and tab.is_visible("Tea tray, on the board")
  launch(tab)
  visit_beach(tab, "Suds Bay")
  expect rows(tab) == []
  go_back(tab)
  expect rows(tab) == ["Try 1, 0.0 m, The waves rolled under it"]
  visit_beach(tab, "Laundry Cove")
  expect numbers(tab) == [3, 1, 2]
}

test "at sea, the arrow keys launch at each beach that they pass" {
  tab = new_tab()
  launch(tab)
  chosen = css("[role=tab][aria-selected=true]")
  tab.focus(chosen)
  for _ in 0..2 { tab.press("right") }
  go_back(tab)
  expect tab.texts(chosen) == ["The Washboard"]
  for (beach, listed) in [
    ("The Washboard", "Try 1, 0.0 m"),
    ("Suds Bay", "Try 1, 0.0 m"),
    ("Laundry Cove", "Try 1, 5.7 m"),
    ("The Mangle", ""),
  ] {
    visit_beach(tab, beach)
    expect tab.texts(css("td.try-number, td.try-distance")).join(", ") == listed
  }
}

test "a double click on the launch button launches, and comes straight back" {
  tab = new_tab()
  tab.double_click("Put it in the sea")
  expect tab.is_visible("Put it in the sea") and rows(tab) == ["Try 1, 5.7 m, It buried its nose"]
}

// The dare's winner, the best and the pinned starter are tries 1 to 3, and the thirteenth is at
// sea.
fn thirteenth_at_sea() -> BrowserTab {
  tab = new_tab()
  for link in [daring_link, long_link] { take_and_launch(tab, link) }
  go_back(tab)
  tab.click("Rebuild the board you set aside")
  try_noses(tab, [0])
  tab.click("Compare try 3")
  try_noses(tab, [1, 2, 3, 4, 5, 6, 7, 8, 9])
  launch_with_nose(tab, 10)
  tab
}

test "a thirteenth try drops the oldest that isn't the best, the dare's winner or pinned" {
  set_time_limit(2m)
  tab = thirteenth_at_sea()
  expect numbers(tab) == [12, 11, 10, 9, 8, 7, 6, 5, 4, 3, 2, 1]
  skip(tab)
  expect numbers(tab) == [13, 12, 11, 10, 9, 8, 7, 6, 5, 3, 2, 1]
  go_back(tab)
  try_noses(tab, [1])
  expect numbers(tab) == [14, 13, 12, 11, 10, 9, 8, 7, 6, 3, 2, 1]
  expect rows(tab)[0].starts_with("Try 14, 6.0 m")
}

test "a try that's pinned before the result shows isn't the one that's dropped" {
  set_time_limit(2m)
  tab = thirteenth_at_sea()
  tab.click("Compare try 4")
  expect numbers(tab) == [12, 11, 10, 9, 8, 7, 6, 5, 4, 3, 2, 1] and pins(tab) == ["Try 4"]
  skip(tab)
  expect changes(tab) == ["Since try 4", "Nose 1° → 10°"]
  tab.reload()
  expect numbers(tab) == [13, 12, 11, 10, 9, 8, 7, 6, 5, 4, 2, 1] and pins(tab) == ["Try 4"]
}

test "a full list fits a phone, and a wide window keeps the picture in view beside it" {
  set_time_limit(2m)
  tab = thirteenth_at_sea()
  skip(tab)
  tab.resize(1280, 800)
  tab.click("Compare try 1")
  expect tab.bounding_box(css("h1")).y < 0.0 and tab.bounding_box(css("#sea")).y >= 0.0
  tab.resize(360, 700)
  expect not tab.overflows_horizontally(css("html, .tries, .tries div"))
  tab.click("Rebuild try 1")
  expect tab.bounding_box(css("#bench")).y >= 0.0 and tab.value("Nose bend") == "11"
}

test "watching a friend's board adds no try at any beach, and nor does taking it" {
  tab = new_tab()
  try_noses(tab, [0])
  tab.visit(daring_link)
  skip(tab)
  expect numbers(tab) == [1]
  visit_beach(tab, "Suds Bay")
  skip(tab)
  tab.click("Tinker with this one instead")
  expect numbers(tab) == []
}

test "a best from before there were tries is try 1, and two tabs at sea add to the one list" {
  first = tab_with_old_best()
  second = new_tab()
  expect rows(first) == ["Try 1, 35.1 m, The wave left it behind"] and pegs_of(first, 1) == ["15 m"]
  launch(first)
  launch_with_nose(second, 8)
  for tab in [first, second] { skip(tab) }
  for tab in [first, second] {
    expect numbers(tab) == [3, 2, 1]
    expect tab.texts(css("td.try-distance")) == ["36.2 m", "5.7 m", "35.1 m"]
    expect tab.texts(css(".best")) == ["Best here: 36.2 m"]
  }
}

test "an old best is still try 1 when the very next launch beats it" {
  tab = tab_with_old_best()
  try_noses(tab, [8])
  tab.reload()
  expect numbers(tab) == [2, 1] and tab.texts(css("td.try-distance")) == ["36.2 m", "35.1 m"]
}

test "a tab that hasn't heard of another's launch still adds to it" {
  tab = new_tab()
  try_noses(tab, [0])
  one = tab.stored(:local, "ironing-board.tries")
  try_noses(tab, [20])
  two = tab.stored(:local, "ironing-board.tries")
  tab.store(:local, "ironing-board.tries", one)
  tab.store(:local, "ironing-board.tries", two, is_heard: false)
  expect numbers(tab) == [1]
  try_noses(tab, [8])
  expect numbers(tab) == [3, 2, 1]
}

test "with no room to save, tries are still listed and numbered until the tab closes" {
  tab = tab_with_old_best()
  tab.set_storage_full(true)
  try_noses(tab, [0, 8])
  expect tab.texts(css("td.try-distance")) == ["36.2 m", "5.7 m", "35.1 m"]
  expect numbers(tab) == [3, 2, 1]
}

test "if the saved tries can't be read, the best and the pegs are still there" {
  tab = new_tab()
  try_noses(tab, [0, 20])
  tab.store(:local, "ironing-board.tries", "[[")
  tab.reload()
  expect rows(tab) == ["Try 1, 35.1 m, The wave left it behind"]
  expect pegs_won(tab) == 1
}
