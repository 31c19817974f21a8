import test_tabs { css, open_tab }

with test_tabs

const link = "/?beach=rinse&board=0~20~lively~jug.11.0~lemonade.16.0~iron.3.0"

test "a ride's link names its beach and its board" {
  tab = open_tab("/")
  tab.click(css("[role=tab]", text: "Long Rinse"))
  tab.click("Put it in the sea")
  tab.click("Skip to the result")
  tab.click("Copy a link to this ride")
  expect (tab.copied() else "").ends_with(link)
}

test "a friend sees the same ride, and keeps their own board and logbook" {
  tab = open_tab("/")
  tab.type("Nose bend", "33")
  tab.visit(link)
  tab.click("Skip to the result")
  expect tab.texts(css(".distance")) == ["18.2 m"] and tab.count(css(".best, .news span")) == 0
  tab.click(css("[role=tab]", text: "Laundry Cove"))
  tab.click("Skip to the result")
  expect tab.texts(css(".distance")) == ["5.7 m"] and tab.count(css(".best")) == 0
  tab.reload()
  expect tab.value("Nose bend") == "33"
}

test "taking a friend's board can be undone" {
  tab = open_tab("/")
  tab.type("Nose bend", "33")
  tab.visit(link)
  tab.click("Tinker with this one instead")
  expect tab.value("Nose bend") == "0"
  tab.click("Undo")
  expect tab.value("Nose bend") == "33"
}

test "a damaged link is explained" {
  tab = open_tab("/?beach=cove&board=0~20~lively~jug.1.0~jug.2.0")
  expect tab.is_visible("That link's board is damaged, so here is your own.")
  expect tab.count(css(".aboard")) == 3
}
