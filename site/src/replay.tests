import test_tabs { BrowserTab, css, open_tab, wait }

with test_tabs

fn launched() -> BrowserTab {
  tab = open_tab("/")
  tab.set_frame_rate(5)
  tab.click("Put it in the sea")
  tab
}

fn seconds(tab: BrowserTab) -> F64 {
  tab.texts(css(".clock"))[0].cut(' ').0.to_float() else panic("the clock isn't a number")
}

test "the replay runs in real time, slows to a quarter, and pauses" {
  tab = launched()
  wait(2s)
  before = seconds(tab)
  expect before.is_near(2.0, 0.45)
  tab.click("Slow")
  wait(4s)
  tab.click("Pause")
  paused_at = seconds(tab)
  expect paused_at.is_near(before + 1.0, 0.15)
  wait(1s)
  expect seconds(tab) == paused_at
}

test "the replay stops at its end, and plays again from the start" {
  tab = launched()
  wait(10s)
  expect tab.texts(css(".distance")) == ["5.7 m"]
  tab.click("Play")
  expect tab.texts(css(".distance")) == ["0.0 m"] and tab.is_visible("Waiting for a wave")
  expect tab.is_visible("Pause")
}

test "the time can be set by hand, and a new launch starts from the beginning" {
  tab = launched()
  tab.type("Time", "210")
  expect seconds(tab) == 3.5 and tab.is_visible("Riding wave 1!") and tab.is_visible("Play")
  tab.click("Back to the basket")
  tab.click("Put it in the sea")
  expect seconds(tab) == 0.0 and tab.is_visible("Pause")
}
