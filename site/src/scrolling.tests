// Swipes that scroll the page, from sliders, charts and buttons.
import test_tabs { BrowserTab, css, wait }
import ./helpers/pixels { chart_of }
import ./helpers/playing { launch, launch_with_nose, new_phone }
import ./helpers/pointing { stroke }
import ./helpers/reading { aboard }
import ./vector { Vector }

with test_tabs

fn page_top(tab: BrowserTab) -> F64 { tab.bounding_box(css("h1")).y }

// Scrolls to where the page can go either way, and gives a point near a control's right end.
fn reach(tab: BrowserTab, target: Str) -> Vector {
  tab.scroll_by(css(".launch"), 0.0, page_top(tab) + 350.0)
  box = tab.bounding_box(target)
  Vector { x: box.width - 20.0, y: box.height / 2.0 }
}

const straight_up = [Vector { y: -80.0 }]

// Makes a swipe from near a control's right end, by way of these offsets, and sees that it scrolls.
fn swipe(tab: BrowserTab, target: Str, offsets: [Vector]) {
  start = reach(tab, target)
  top = page_top(tab)
  stroke(tab, target, [start] + offsets.map(it => start + it))
  expect page_top(tab) != top
}

fn drag_left(tab: BrowserTab, target: Str) {
  start = reach(tab, target)
  stroke(tab, target, [start, start - Vector { x: 50.0 }, start - Vector { x: 100.0 }])
}

fn frame(tab: BrowserTab) -> Int { tab.value("Time").to_int() else panic("that isn't a frame") }

const replay_controls: List<Text> = [chart_of(:lift), chart_of(:drag), chart_of(:balance), "Time"]

test "a swipe up from a chart or from Time only scrolls, and a sideways drag moves the replay" {
  set_time_limit(2m)
  tab = new_phone()
  launch_with_nose(tab, 20)
  for target in replay_controls {
    before = frame(tab)
    swipe(tab, target, straight_up)
    wait(400ms)
    expect before < frame(tab) < before + 120
    expect tab.is_visible("Pause") and tab.is_visible("Skip to the result")
  }

  for target in replay_controls {
    tab.type("Time", "0")
    drag_left(tab, target)
    expect 500 < frame(tab) < 650 and tab.is_visible("Play")
  }
}

test "a swipe up from Nose bend only scrolls, and a sideways drag is one step to undo" {
  tab = new_phone()
  swipe(tab, "Nose bend", straight_up)
  expect tab.value("Nose bend") == "0" and tab.is_disabled("Undo")
  tab.reload()
  expect tab.value("Nose bend") == "0"
  drag_left(tab, "Nose bend")
  expect tab.value("Nose bend") == "9" and tab.texts(css("output"))[0] == "9°"
  tab.click("Undo")
  expect tab.value("Nose bend") == "0" and tab.is_disabled("Undo")
}

// A thumb seldom goes straight up. It may go down, lean, or wobble sideways first.
const swipes: List<List<Vector>> = [
  [Vector { x: -8.0 }, Vector { x: -8.0, y: -80.0 }],
  [Vector { x: -50.0, y: -70.0 }],
  [Vector { x: -3.0, y: 30.0 }, Vector { x: -90.0, y: 60.0 }],
]

fn all_that_is_kept(tab: BrowserTab) -> (Text, List<Text?>) {
  (tab.screen(), tab.stored_keys(:local).map(key => tab.stored(:local, key)))
}

fn expect_swipes_only_to_scroll(tab: BrowserTab, controls: [Text]) {
  before = all_that_is_kept(tab)
  for target in controls {
    for offsets in swipes {
      swipe(tab, target, offsets)
      expect (target, all_that_is_kept(tab)) == (target, before)
    }
  }
}

test "no swipe that scrolls the workshop changes the board, or what Undo and Redo would do" {
  set_time_limit(3m)
  tab = new_phone()
  for button in ["Put it in the sea", "Back to the basket", "Tea tray", "Strip it", "Undo"] {
    tab.click(button)
  }

  sliders: List<Text> = ["Nose bend", "Legs open", "Tilt"]
  expect tab.count(css("input")) == sliders.size
  others: List<Text> = ["Sliding iron, on the board", "Place", "Put back", "Tea tray added"]
  expect_swipes_only_to_scroll(tab, sliders + others)
  tab.click("Undo")
  expect aboard(tab).size == 3 and tab.is_disabled("Undo")
}

test "no swipe that scrolls the page at sea changes the replay" {
  set_time_limit(3m)
  tab = new_phone()
  launch(tab)
  tab.type("Time", "60")
  expect tab.count(css("input, .charts canvas")) == replay_controls.size
  expect_swipes_only_to_scroll(tab, replay_controls + ["Arrows", "Skip to the result"])
}

test "a finger that lands on a slider while another scrolls the page changes nothing" {
  tab = new_phone()
  point = reach(tab, "Nose bend")
  tab.finger_down(css(".item-settings h2"), 10.0, 10.0)
  tab.finger_move(css(".item-settings h2"), 10.0, -60.0)
  tab.finger_down("Nose bend", point.x, point.y, finger: 2)
  tab.finger_up(finger: 2)
  tab.finger_up()
  expect tab.value("Nose bend") == "0" and tab.is_disabled("Undo")
}

test "a tap or a sideways drag on a slider or a chart does what a mouse does, even after a swipe" {
  set_time_limit(3m)
  var outcomes = List<List<Text>>()
  for is_finger in [true, false] {
    tab = new_phone(browser: "{is_finger}")
    var shown = List<Text>()
    for target in ["Nose bend", "Legs open", "Time", chart_of(:lift)[..]] {
      if target == "Time" {
        for button in ["Undo", "Undo", "Undo"] { tab.click(button) }
        shown.push(tab.screen())
        launch(tab)
      }

      if is_finger { swipe(tab, target, straight_up) }
      start = reach(tab, target) - Vector { x: 100.0 }
      stroke(tab, target, [start], is_finger: is_finger)
      shown.push(tab.screen())
      across = start + Vector { x: 40.0 }
      stroke(tab, target, [across, across + Vector { x: 50.0, y: 4.0 }], is_finger: is_finger)
      shown.push(tab.screen())
    }

    outcomes.push(shown)
    tab.close()
  }

  expect outcomes[0] == outcomes[1]
  for i in 1..outcomes[0].size { expect outcomes[0][i] != outcomes[0][i - 1] }

  // Each is one step to undo, so three Undos lead back to the first tap.
  expect outcomes[0][4] == outcomes[0][0].replace("Redo, disabled", "Redo")
}
