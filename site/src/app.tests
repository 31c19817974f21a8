import test_tabs { css, open_tab }

with test_tabs

test "the sliders bend the nose and open the legs" {
  tab = open_tab("/")
  expect tab.texts(css("output")) == ["0°", "20°"]
  tab.type("Nose bend", "25")
  tab.type("Legs open", "40")
  expect tab.texts(css("output")) == ["25°", "40°"]
}
