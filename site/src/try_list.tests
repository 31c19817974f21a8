// The list of tries, as the page shows it.
import test_tabs { BrowserTab, css, open_blank_tab, open_tab }

with test_tabs

pub fn new_tab(address: Str = "/") -> BrowserTab {
  tab = open_tab(address)
  tab.set_frame_rate(5)
  tab
}

pub fn launch(tab: BrowserTab) { tab.click("Put it in the sea") }
pub fn skip(tab: BrowserTab) { tab.click("Skip to the result") }
pub fn go_back(tab: BrowserTab) { tab.click("Back to the basket") }
pub fn choose_beach(tab: BrowserTab, name: Str) { tab.click(css("[role=tab]", text: name)) }

// Launches the board with each of these noses, and comes back to the workshop at once.
pub fn try_noses(tab: BrowserTab, noses: [Int]) {
  for nose in noses {
    tab.type("Nose bend", "{nose}")
    launch(tab)
    go_back(tab)
  }
}

pub fn numbers(tab: BrowserTab) -> List<Int> {
  tab.texts(css("td.try-number"))
    .map(text => text.strip_prefix("Try ")?.to_int() else panic("that isn't a try's number"))
}

pub fn rows(tab: BrowserTab) -> List<Text> {
  cells = tab.texts(css("td.try-number, td.try-distance, td.try-headline"))
  cells.chunks(3).map(row => row.join(", "))
}

pub fn pegs_of(tab: BrowserTab, position: Int) -> List<Text> {
  tab.texts(css("tbody tr:nth-child({position}) .try-pegs span"))
}

pub const daring_link =
  "/?beach=cove&board=11~0~lively~jug.13.0~softener.1.0~iron.2.0~brick.19.0~sock.0.0"

pub const long_link =
  "/?beach=cove&board=25~0~lively~jug.2.0~milk.17.0~duck.3.0~tea_tray.11.0~baking_sheet.14.0"

pub fn take_and_launch(tab: BrowserTab, link: Str) {
  tab.visit(link)
  tab.click("Tinker with this one instead")
  launch(tab)
}

test "a launch is listed only when its result shows, with its distance, headline and pegs" {
  tab = new_tab()
  launch(tab)
  expect rows(tab) == [] and tab.has_text(css(".tries"), "is listed once its result shows")
  skip(tab)
  expect rows(tab) == ["Try 1, 5.7 m, It buried its nose"] and pegs_of(tab, 1) == []

  go_back(tab)
  tab.type("Nose bend", "20")
  launch(tab)
  expect numbers(tab) == [1]
  skip(tab)
  tab.type("Time", "0")
  expect rows(tab) == ["Try 2, 35.1 m, The wave left it behind", "Try 1, 5.7 m, It buried its nose"]
  expect pegs_of(tab, 1) == ["15 m"] and pegs_of(tab, 2) == []
}

test "a row has every peg that its board earns, even one that's been won already" {
  tab = new_tab()
  for link in [daring_link, long_link] { take_and_launch(tab, link) }
  skip(tab)
  expect tab.texts(css("td.try-distance")) == ["50.6 m", "36.3 m"]
  expect pegs_of(tab, 1) == ["15 m", "45 m"] and pegs_of(tab, 2) == ["15 m", "Dare"]
}

test "however a replay is left, its launch is listed" {
  var tab = new_tab()
  launch(tab)
  match each("back", "reload", "close") {
    "back" => go_back(tab)
    "reload" => tab.reload()
    else => {
      tab.close()
      tab = new_tab()
    }
  }

  expect rows(tab) == ["Try 1, 5.7 m, It buried its nose"]
}

test "Rebuild is one step to undo, a board that's launched again moves up, and each beach has its own list" {
  tab = new_tab()
  try_noses(tab, [0, 20])
  tab.click("Tea tray")
  launch(tab)
  skip(tab)
  tab.click("Rebuild try 1")
  expect tab.value("Nose bend") == "0" and tab.count(css(".aboard")) == 3
  launch(tab)
  expect numbers(tab) == [3, 2, 1]
  skip(tab)
  expect numbers(tab) == [1, 3, 2]

  go_back(tab)
  tab.click("Undo")
  expect tab.value("Nose bend") == "20" and tab.is_visible("Tea tray, on the board")
  launch(tab)
  choose_beach(tab, "Suds Bay")
  expect rows(tab) == []
  go_back(tab)
  expect rows(tab) == ["Try 1, 0.0 m, The waves rolled under it"]
  choose_beach(tab, "Laundry Cove")
  expect numbers(tab) == [3, 1, 2]
}

test "watching a friend's board adds no try at any beach, and nor does taking it" {
  tab = new_tab()
  try_noses(tab, [0])
  tab.visit(daring_link)
  skip(tab)
  expect numbers(tab) == [1]
  choose_beach(tab, "Suds Bay")
  skip(tab)
  tab.click("Tinker with this one instead")
  expect numbers(tab) == []
}

test "rebuilding a try during a friend's ride sets nothing aside" {
  tab = new_tab()
  try_noses(tab, [0, 20])
  tab.visit(daring_link)
  tab.click("Rebuild try 1")
  expect tab.value("Nose bend") == "0" and not tab.is_visible("Rebuild the board you set aside")
  tab.click("Undo")
  expect tab.value("Nose bend") == "20"
}

// This is a logbook as it was saved before there were tries.
const old_logbook = `{"bests":[["cove",{"centimeters":3513,"design":{"nose":20,"legs":20,"spring":"lively","fittings":[["jug",{"spot":{"belly":2},"tilt":0}],["lemonade",{"spot":{"belly":7},"tilt":0}],["iron",{"spot":{"deck":3},"tilt":0}]]}}]],"trophies":[{"beach":"cove","peg":"ride"}]}`

pub fn tab_with_old_best() -> BrowserTab {
  tab = open_blank_tab()
  tab.store(:local, "ironing-board.logbook", old_logbook)
  tab.visit("/")
  tab.set_frame_rate(5)
  tab
}

test "a best from before there were tries is try 1, and two tabs at sea add to the one list" {
  first = tab_with_old_best()
  second = new_tab()
  expect rows(first) == ["Try 1, 35.1 m, The wave left it behind"] and pegs_of(first, 1) == ["15 m"]
  launch(first)
  second.type("Nose bend", "8")
  launch(second)
  for tab in [first, second] { skip(tab) }
  for tab in [first, second] {
    expect numbers(tab) == [3, 2, 1]
    expect tab.texts(css("td.try-distance")) == ["36.2 m", "5.7 m", "35.1 m"]
    expect tab.texts(css(".best")) == ["Best here: 36.2 m"]
  }
}

test "an old best is still try 1 when the very next launch beats it" {
  tab = tab_with_old_best()
  try_noses(tab, [8])
  tab.reload()
  expect numbers(tab) == [2, 1] and tab.texts(css("td.try-distance")) == ["36.2 m", "35.1 m"]
}

test "a tab that hasn't heard of another's launch still adds to it" {
  tab = new_tab()
  try_noses(tab, [0])
  one = tab.stored(:local, "ironing-board.tries")
  try_noses(tab, [20])
  two = tab.stored(:local, "ironing-board.tries")
  tab.store(:local, "ironing-board.tries", one)
  tab.store(:local, "ironing-board.tries", two, is_heard: false)
  expect numbers(tab) == [1]
  try_noses(tab, [8])
  expect numbers(tab) == [3, 2, 1]
}

test "with no room to save, tries are still listed and numbered until the tab closes" {
  tab = tab_with_old_best()
  tab.set_storage_full(true)
  try_noses(tab, [0, 8])
  expect tab.texts(css("td.try-distance")) == ["36.2 m", "5.7 m", "35.1 m"]
  expect numbers(tab) == [3, 2, 1]
}

test "if the saved tries can't be read, the best and the pegs are still there" {
  tab = new_tab()
  try_noses(tab, [0, 20])
  tab.store(:local, "ironing-board.tries", "[[")
  tab.reload()
  expect rows(tab) == ["Try 1, 35.1 m, The wave left it behind"]
  expect tab.count(css("[role=tab] .peg.won")) == 1
}
