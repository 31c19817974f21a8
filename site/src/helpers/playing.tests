// Opening the page, and what a player does on it.
import test_tabs { BrowserTab, css, open_blank_tab, open_tab, wait }

// A page with few frames a second is quicker to test.
const frames_a_second = 5

pub fn new_tab(address: Str = "/", browser: Str = "tab") -> BrowserTab {
  tab = open_tab(address, browser: browser)
  tab.set_frame_rate(frames_a_second)
  tab
}

pub fn new_phone(address: Str = "/", browser: Str = "tab", height: Int = 844) -> BrowserTab {
  tab = open_blank_tab(browser: browser)
  tab.add_touch_screen()
  tab.resize(390, height)
  tab.visit(address)
  tab.set_frame_rate(frames_a_second)
  tab
}

// This logbook has a best of 35.1 m, and was saved before there were tries.
const old_logbook = `{"bests":[["cove",{"centimeters":3513,"design":{"nose":20,"legs":20,"spring":"lively","fittings":[["jug",{"spot":{"belly":2},"tilt":0}],["lemonade",{"spot":{"belly":7},"tilt":0}],["iron",{"spot":{"deck":3},"tilt":0}]]}}]],"trophies":[{"beach":"cove","peg":"ride"}]}`

pub fn tab_with_old_best() -> BrowserTab {
  tab = open_blank_tab()
  tab.store(:local, "ironing-board.logbook", old_logbook)
  tab.visit("/")
  tab.set_frame_rate(frames_a_second)
  tab
}

pub fn launch(tab: BrowserTab) { tab.click("Put it in the sea") }
pub fn skip(tab: BrowserTab) { tab.click("Skip to the result") }
pub fn go_back(tab: BrowserTab) { tab.click("Back to the basket") }
pub fn visit_beach(tab: BrowserTab, name: Str) { tab.click(css("[role=tab]", text: name)) }

pub fn launch_with_nose(tab: BrowserTab, nose: Int) {
  tab.type("Nose bend", "{nose}")
  launch(tab)
}

// Launches the board with each of these noses, and comes back to the workshop at once.
pub fn try_noses(tab: BrowserTab, noses: [Int]) {
  for nose in noses {
    launch_with_nose(tab, nose)
    go_back(tab)
  }
}

// Leaves a board that has no iron as it was, apart from its spring.
pub fn set_unseen_spring(tab: BrowserTab, spring: Str) {
  for button in ["Sliding iron", spring, "Put back"] { tab.click(button) }
}

// Pauses the replay at this frame, and waits until that has been drawn.
pub fn wind_to(tab: BrowserTab, frame: Int) {
  tab.type("Time", "{frame}")
  wait(300ms)
}

pub fn take_board(tab: BrowserTab, link: Str) {
  tab.visit(link)
  tab.click("Tinker with this one instead")
}

pub fn take_and_launch(tab: BrowserTab, link: Str) {
  take_board(tab, link)
  launch(tab)
}
