// Where notices show.
import test_tabs { BrowserTab, css, wait }
import ./helpers/playing { go_back, launch, new_phone, new_tab, skip, take_and_launch }
import ./helpers/samples { laden_code }
import ./sharing { Copier }

type DeniedCopier {}

DeniedCopier is Copier {
  fn put(self, _text: Str) -> Copier.put { :denied }
}

with test_tabs, Copier = DeniedCopier {}

// Each notice, and each of its words and buttons, is inside the window and off the launch button.
fn expect_notices_in_the_clear(tab: BrowserTab, width: Int, height: Int) {
  wait(200ms)
  launch_button = tab.bounding_box(css(".launch"))
  for box in tab.bounding_boxes(css(".toast, .toast *, #notices, #notices *")) {
    expect 0.0 <= box.x and box.x + box.width <= F64(width)
    expect 0.0 <= box.y and box.y + box.height <= F64(height)
    expect not box.overlaps(launch_button)
  }

  expect not tab.overflows_horizontally(css(".toast, .toast > span, #notices"))
}

fn fail_to_copy_the_longest_link(tab: BrowserTab) {
  take_and_launch(tab, "/?beach=washboard&board={laden_code(0, "lively")}")
  skip(tab)
  tab.click("Copy a link to this ride")
  expect tab.has_text(css(".toast"), "Here it is") and tab.has_text(css(".toast"), "sock.7.0")
}

test "a link that can't be copied is all in the window, and leaves the launch button clear" {
  (width, height) = each((1280, 800), (390, 844))
  tab = if width == 390 { new_phone() } else { new_tab() }
  fail_to_copy_the_longest_link(tab)
  expect_notices_in_the_clear(tab, width, height)
}

test "the link's notice comes back if trying again fails too, and stays until it's dismissed" {
  tab = new_tab()
  fail_to_copy_the_longest_link(tab)
  tab.click("Try again")
  wait(20s)
  expect tab.count(css(".toast"), showing: "Here it is") == 1
  tab.click("Dismiss")
  expect tab.count(css(".toast")) == 0
}

fn ask_for_a_taken_strap(tab: BrowserTab) {
  for button in ["Detergent jug, on the board", "Put back", "Rubber duck"] { tab.click(button) }
  tab.type("Place", "Beneath, 30 cm back")
  tab.click("Detergent jug taken off")
  expect tab.is_visible("Select it")
}

test "on a phone, the notice about a taken strap leaves the launch button clear" {
  tab = new_phone()
  launch(tab)
  go_back(tab)
  ask_for_a_taken_strap(tab)
  expect_notices_in_the_clear(tab, 390, 844)
}

// These are phones both ways up, and the narrowest, the lowest and an ordinary wide window.
const windows = [(390, 844), (320, 568), (844, 390), (915, 412), (861, 601), (1280, 800)]

fn expect_that_in_every_window(tab: BrowserTab) {
  for (width, height) in windows {
    tab.resize(width, height)
    for distance in [-3000.0, 3000.0] {
      tab.scroll_by(css(".toast:last-child"), 0.0, distance)
      expect_notices_in_the_clear(tab, width, height)
    }
  }
}

test "every notice fits any window and leaves the launch button clear, however they pile up" {
  set_time_limit(3m)
  tab = new_phone("/?beach=cove&board=damaged")
  expect_notices_in_the_clear(tab, 390, 844)
  fail_to_copy_the_longest_link(tab)
  for _ in 0..5 { tab.press_in("Copy a link to this ride", "enter") }
  expect_that_in_every_window(tab)

  // The link stays up, and is joined by the notices about full storage and a taken strap.
  tab.set_storage_full(true)
  go_back(tab)
  tab.click("Detergent jug, on the board")
  tab.click("Put back")
  tab.click("Rubber duck, on the board")
  tab.type("Place", "On top, 45 cm back")
  tab.click("Detergent jug taken off")
  expect tab.is_visible("Select it") and tab.has_text(css("#notices"), "couldn't be saved")
  expect_that_in_every_window(tab)
  expect tab.is_visible("Select it") and tab.has_text(css(".toasts"), "Here it is")
}
