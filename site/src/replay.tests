import test_tabs { BrowserTab, css, open_tab, wait }
import ./art/sea_scene { sea_camera }
import ./design { Design }
import ./outing { Outing }
import ./vector { Vector }

with test_tabs

fn launched() -> BrowserTab {
  tab = open_tab("/")
  tab.set_frame_rate(5)
  tab.click("Put it in the sea")
  tab
}

fn seconds(tab: BrowserTab) -> F64 {
  tab.texts(css(".clock"))[0].cut(' ').0.to_float() else panic("the clock isn't a number")
}

test "the replay runs in real time, slows to a quarter, and pauses" {
  tab = launched()
  wait(2s)
  before = seconds(tab)
  expect before.is_near(2.0, 0.45)
  tab.click("Slow")
  wait(4s)
  tab.click("Pause")
  paused_at = seconds(tab)
  expect paused_at.is_near(before + 1.0, 0.15)
  wait(1s)
  expect seconds(tab) == paused_at
}

test "the replay stops at its end, and plays again from the start" {
  tab = launched()
  wait(10s)
  expect tab.texts(css(".distance")) == ["5.7 m"]
  tab.click("Play")
  expect tab.texts(css(".distance")) == ["0.0 m"] and tab.is_visible("Waiting for a wave")
  expect tab.is_visible("Pause")
}

test "the time can be set by hand, and a new launch starts from the beginning" {
  tab = launched()
  tab.type("Time", "210")
  expect seconds(tab) == 3.5 and tab.is_visible("Riding wave 1!") and tab.is_visible("Play")
  tab.click("Back to the basket")
  tab.click("Put it in the sea")
  expect seconds(tab) == 0.0 and tab.is_visible("Pause")
}

// Whether the tape measure lies on the beach this many meters from where the wave was caught.
fn has_tape_at(tab: BrowserTab, frame: Int, meters: F64) -> Bool {
  tab.type("Time", "{frame}")
  wait(300ms)
  expected = Outing(:cove, Design.starter())
  start = expected.frame(expected.voyage.ride?.first else 0).pose.middle.x
  box = tab.bounding_box(css("#sea"))
  camera = sea_camera(expected, F64(frame), Vector { x: box.width, y: box.height })
  color = tab.color_at(
    css("#sea"),
    camera.to_pixels(Vector { x: start + meters }).x,
    box.height * 0.285 + 4.0,
  )
  (color.r, color.g, color.b) == (0xff, 0xd9, 0x3b)
}

test "the tape on the beach runs from the catch to the end of the ride, and no further" {
  tab = launched()
  ride = Outing(:cove, Design.starter()).voyage.ride else panic("there was no ride")
  expect not has_tape_at(tab, ride.first - 1, 0.3)
  expect has_tape_at(tab, ride.first + 30, 0.3) and not has_tape_at(tab, ride.first + 30, -0.1)
  expect has_tape_at(tab, ride.last + 30, 5.6) and not has_tape_at(tab, ride.last + 30, 6.1)
}
