// What has to fit, or stay in view, in wide windows and on phones.
import test_tabs { BrowserTab, css, open_tab }
import ./bench { spot_name }
import ./design { all_spots }
import ./helpers/playing { new_tab }

with test_tabs

test "nothing spills off a phone, and the launch button is always in reach" {
  tab = open_tab("/")
  tab.resize(360, 700)
  for button in ["Put it in the sea", "Back to the basket"] {
    box = tab.bounding_box(button)
    expect not tab.overflows_horizontally(css("html")) and box.y + box.height <= 700.0
    tab.click(button)
  }
}

test "on a phone, no button lies over the board's picture" {
  tab = new_tab("/?beach=cove&board=45~40~lively~jug.8.0")
  tab.resize(390, each(664, 844))
  tab.click("Tinker with this one instead")
  tab.scroll_by(css("h1"), 0.0, -2000.0)
  expect tab.is_visible("Rebuild the board you set aside")
  for picture in ["#bench", "#sea"] {
    for button in tab.bounding_boxes(css("button")) {
      expect not button.overlaps(tab.bounding_box(css(picture)))
    }

    tab.click(css(".launch"))
  }
}

test "on a phone, each beach's name is clear of its tab's edges" {
  tab = open_tab("/")
  tab.resize(each(390, 360), 800)
  names = tab.bounding_boxes(css(".beach-name"))
  expect names.size == 5 and not tab.overflows_horizontally(css("[role=tablist], .beach-name"))
  for i, box in tab.bounding_boxes(css("[role=tab]")) {
    expect box.x + 4.0 <= names[i].x and names[i].x + names[i].width <= box.x + box.width - 4.0
  }
}

// A test can't see where a list cuts its text off, so this allows 9 pixels a letter, where the
// places average about 8, and 48 for the padding and the arrow.
fn place_fits(tab: BrowserTab) -> Bool {
  tab.bounding_box("Place").width >= 9.0 * F64(tab.value("Place").size) + 48.0
}

test "the Place list has room to say that the tray is 15 cm back" {
  tab = open_tab("/")
  tab.click("Tea tray")
  expect tab.value("Place") == "Beneath, 15 cm back" and place_fits(tab)
}

test "the Place list has room for every place, in wide windows and narrow ones" {
  tab = open_tab("/")
  tab.resize(each(1280, 861, 390, 360), 800)
  tab.click("Strip it")
  tab.click("Tea tray")
  for spot in all_spots() {
    tab.type("Place", spot_name(spot))
    expect tab.value("Place") == spot_name(spot) and place_fits(tab)
  }

  expect not tab.overflows_horizontally(css("html, .item-settings"))
}
