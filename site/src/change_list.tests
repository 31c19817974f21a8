// The list of what's changed since the rival. Pressing a change is in taking_back.tests.
import test_tabs { css }
import ./helpers/playing {
  go_back, launch, new_phone, new_tab, skip, take_and_launch, take_board, try_noses,
}
import ./helpers/pointing { hold_over_strap }
import ./helpers/reading { changes, numbers }
import ./helpers/samples { laden_code }

with test_tabs

test "the spring counts only while the iron is on the board" {
  tab = new_tab()
  tab.click("Tea tray")
  launch(tab)
  go_back(tab)
  tab.type("Place", "Beneath, in the middle")
  tab.type("Tilt", "5")
  tab.click("Sliding iron, on the board")
  tab.click("Stiff")
  expect changes(tab)
    == ["Since try 1", "Tea tray moved", "Tea tray tilt 0° → 5°", "Spring lively → stiff"]
  tab.click("Put back")
  expect changes(tab)
    == ["Since try 1", "Tea tray moved", "Tea tray tilt 0° → 5°", "Sliding iron taken off"]

  for button in ["Put it in the sea", "Back to the basket", "Sliding iron", "Slack", "Put back"] {
    tab.click(button)
  }

  launch(tab)
  skip(tab)
  expect numbers(tab) == [2, 1] and changes(tab)[0] == "Since try 1"
}

test "what's changed follows a drag, and goes back if the drag is given up" {
  tab = new_tab()
  try_noses(tab, [0])
  box = tab.bounding_box(css("#bench"))
  hold_over_strap(tab, "Rubber duck")
  expect changes(tab) == ["Since try 1", "Rubber duck added"]
  expect tab.bounding_box(css("#bench")) == box
  tab.press("escape")
  expect changes(tab) == []
}

test "at 1280 by 800, even the longest list of changes is in view while building" {
  tab = new_tab()
  tab.resize(1280, 800)
  take_and_launch(tab, "/?beach=cove&board={laden_code(0, "lively")}")
  take_board(tab, "/?beach=cove&board={laden_code(1, "slack")}")
  tab.click("Tea tray, on the board")
  boxes = tab.bounding_boxes(css(".changes li"))
  expect boxes.size == 19 and tab.bounding_box(css("h1")).y >= 0.0
  for box in boxes {
    expect box.y + box.height <= 800.0 and box.x + box.width <= 1280.0
  }
}

test "at 1280 by 800, the list with the most and the widest buttons is in view" {
  // A touch screen makes the controls above the list taller.
  tab = if each(false, true) { new_phone() } else { new_tab() }
  tab.resize(1280, 800)
  take_and_launch(tab, "/?beach=cove&board={laden_code(0, "lively")}")
  tilted = "tea_tray.9.-19~baking_sheet.10.-19~dustpan.11.-19~saucepan.12.-19"
  take_board(tab, "/?beach=cove&board=-9~40~slack~iron.1.0~{tilted}")
  for label in ["Sliding iron", "Dustpan"] {
    tab.click("{label}, on the board")
    boxes = tab.bounding_boxes(css(".changes button"))
    expect boxes.size == 19 and tab.bounding_box(css("h1")).y >= 0.0
    for box in boxes {
      expect box.y + box.height <= 800.0 and box.x + box.width <= 1280.0
    }
  }

  tab.resize(390, 800)
  expect not tab.overflows_horizontally(css("html, .changes"))
}
