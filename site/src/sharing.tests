// Copying a ride's link, and opening one.
import test_tabs { css, open_tab }
import ./helpers/playing { launch, skip, visit_beach }
import ./helpers/reading { aboard }
import ./helpers/samples { rinse_link }

with test_tabs

test "a ride's link names its beach and its board" {
  tab = open_tab("/")
  visit_beach(tab, "Long Rinse")
  launch(tab)
  skip(tab)
  tab.click("Copy a link to this ride")
  expect (tab.copied() else "").ends_with(rinse_link)
}

test "a friend sees the same ride, and keeps their own board and logbook" {
  tab = open_tab("/")
  tab.type("Nose bend", "33")
  tab.visit(rinse_link)
  skip(tab)
  expect tab.texts(css(".distance")) == ["18.2 m"] and tab.count(css(".best, .news span")) == 0
  visit_beach(tab, "Laundry Cove")
  skip(tab)
  expect tab.texts(css(".distance")) == ["5.7 m"] and tab.count(css(".best")) == 0
  tab.reload()
  expect tab.value("Nose bend") == "33"
}

test "a damaged link is explained" {
  tab = open_tab("/?beach=cove&board=0~20~lively~jug.1.0~jug.2.0")
  expect tab.is_visible("That link's board is damaged, so here is your own.")
  expect aboard(tab).size == 3
}
