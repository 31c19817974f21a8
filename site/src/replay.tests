// The replay: its clock, its tape measure, its charts and its picture.
import test_tabs { BrowserTab, TestColor, css, wait }
import ./board_code
import ./helpers/lettering { read_label, sharpness }
import ./helpers/pixels {
  chart_of, chart_pixel, color_in_sea, color_on_chart, iron_purple, rgb_at, tape_pixel,
}
import ./helpers/playing { go_back, launch_with_nose, new_tab, skip, wind_to }
import ./helpers/pointing { stroke }
import ./helpers/samples { decoded, starter_with_nose }
import ./voyage { Frame }
import ./gauges { Gauge }
import ./design { Design }
import ./outing { Outing }
import ./vector { Vector }

with test_tabs

fn launched() -> BrowserTab {
  tab = new_tab()
  playing.launch(tab)
  tab
}

fn seconds(tab: BrowserTab) -> F64 {
  tab.texts(css(".clock"))[0].cut(' ').0.to_float() else panic("the clock isn't a number")
}

test "the replay runs in real time, slows to a quarter, and pauses" {
  tab = launched()
  wait(2s)
  before = seconds(tab)
  expect before.is_near(2.0, 0.45)
  tab.click("Slow")
  wait(4s)
  tab.click("Pause")
  paused_at = seconds(tab)
  expect paused_at.is_near(before + 1.0, 0.15)
  wait(1s)
  expect seconds(tab) == paused_at
}

test "the replay stops at its end, and plays again from the start" {
  tab = launched()
  wait(10s)
  expect tab.texts(css(".distance")) == ["5.7 m"]
  tab.click("Play")
  expect seconds(tab) == 0.0 and tab.is_visible("Waiting for a wave")
  expect tab.is_visible("Pause")
}

test "the time can be set by hand, and a new launch starts from the beginning" {
  tab = launched()
  tab.type("Time", "210")
  expect seconds(tab) == 3.5 and tab.is_visible("Riding wave 1!") and tab.is_visible("Play")
  go_back(tab)
  playing.launch(tab)
  expect seconds(tab) == 0.0 and tab.is_visible("Pause")
}

// Whether the tape measure lies on the beach this many meters from where the wave was caught.
fn has_tape_at(tab: BrowserTab, frame: Int, meters: F64) -> Bool {
  wind_to(tab, frame)
  expected = Outing(:cove, Design.starter())
  place = tape_pixel(tab, expected, frame, meters)
  rgb_at(tab, css("#sea"), place + Vector { y: 4.0 }) == (0xff, 0xd9, 0x3b)
}

test "the tape on the beach runs from the catch to the end of the ride, and no further" {
  tab = launched()
  ride = Outing(:cove, Design.starter()).voyage.ride else panic("there was no ride")
  expect not has_tape_at(tab, ride.first - 1, 0.3)
  expect has_tape_at(tab, ride.first + 30, 0.3) and not has_tape_at(tab, ride.first + 30, -0.1)
  expect has_tape_at(tab, ride.last + 30, 5.6) and not has_tape_at(tab, ride.last + 30, 6.1)
}

fn is_inked(tab: BrowserTab, pixel: Vector) -> Bool {
  (red, green, _) = rgb_at(tab, css("#sea"), pixel)
  red < 140 and green < 140
}

// What's written is proved in art/shore.stet. This sees that it reaches the canvas.
test "each meter of the tape has a line across it, with a number just before" {
  tab = launched()
  expected = Outing(:cove, Design.starter())
  number = (expected.voyage.ride?.last else 0) - 10
  wind_to(tab, number)
  for (meters, is_marked) in [(3.0, true), (3.5, false), (4.0, true), (4.25, false)] {
    mark = tape_pixel(tab, expected, number, meters)
    has_line = [-0.5, 0.5].any(x => is_inked(tab, mark + Vector { x, y: 5.0 }))
    has_number =
      [-13.0, -12.0, -11.0, -10.0, -9.0, -8.0].any(x => is_inked(tab, mark + Vector { x, y: 1.0 }))
    expect (has_line, has_number) == (is_marked, is_marked)
  }
}

test "the finish flag goes up at the end of the ride, once the board has got there" {
  tab = launched()
  expected = Outing(:cove, Design.starter())
  ride = expected.voyage.ride else panic("there was no ride")
  height = tab.bounding_box(css("#sea")).height
  for (number, is_up) in [(ride.last - 1, false), (ride.last, true)] {
    wind_to(tab, number)
    finish = tape_pixel(tab, expected, number, F64(ride.centimeters) / 100.0)
    has_pole = is_inked(tab, finish + Vector { y: -0.12 * height })
    card = rgb_at(tab, css("#sea"), finish + Vector { y: -0.19 * height - 8.5 })
    expect (has_pole, card == (0xff, 0xd9, 0x3b)) == (is_up, is_up)
  }
}

test "each peg has a flag at its distance, which turns green as the tape reaches it" {
  code = "25~0~lively~jug.2.0~milk.17.0~duck.3.0~tea_tray.11.0~baking_sheet.14.0"
  expected = Outing(:cove, decoded(code))
  tab = new_tab("/?beach=cove&board={code}")
  card = Vector { y: -0.1 * tab.bounding_box(css("#sea")).height - 8.5 }
  for meters in [15, 45] {
    distances = List.filled_by(expected.last_frame(), number => expected.centimeters_by(number))
    reached = distances.find_where(it => it >= meters * 100) else panic("it never got there")
    for (number, color) in [(reached - 1, (0xff, 0xff, 0xff)), (reached, (0x8f, 0xdc, 0x7a))] {
      wind_to(tab, number)
      place = tape_pixel(tab, expected, number, F64(meters))
      expect rgb_at(tab, css("#sea"), place + card) == color
    }
  }
}

// The starter with its nose at 20°, which rides 35.1 m at Laundry Cove.
fn bent_starter_at_sea() -> (BrowserTab, Outing) {
  design = starter_with_nose(20)
  tab = new_tab("/?beach=cove&board={board_code.encode(design)}")
  tab.resize(1280, 800, pixel_ratio: sharpness)
  (tab, Outing(:cove, design))
}

// Winds the replay on until the tape is just past this many meters, and gives that place on it.
fn show_tape_at(tab: BrowserTab, expected: Outing, meters: F64) -> Vector {
  ride = expected.voyage.ride else panic("there was no ride")
  var number = ride.first
  while number < ride.last and F64(expected.centimeters_by(number)) < meters * 100.0 + 50.0 {
    number += 1
  }

  wind_to(tab, number)
  tape_pixel(tab, expected, number, meters)
}

test "the tape is painted with its own numbers, which have every digit" {
  set_time_limit(2m)
  (tab, expected) = bent_starter_at_sea()
  for meters in 1..=10 {
    center = show_tape_at(tab, expected, F64(meters)) + Vector { x: -11.0, y: 0.5 }
    expect read_label(tab, css("#sea"), center, Vector { x: 18.0, y: 13.0 }) == "{meters}"
  }
}

test "the flags are painted with the peg's distance and the ride's" {
  set_time_limit(2m)
  (tab, expected) = bent_starter_at_sea()
  height = tab.bounding_box(css("#sea")).height

  // The distance is on the right half of "Peg at 15 m".
  peg = show_tape_at(tab, expected, 15.0) + Vector { x: 30.0, y: -0.1 * height }
  expect read_label(tab, css("#sea"), peg, Vector { x: 60.0, y: 16.0 }).ends_with("15m")
  finish = show_tape_at(tab, expected, 35.1) - Vector { y: 0.19 * height }
  expect read_label(tab, css("#sea"), finish, Vector { x: 80.0, y: 16.0 }) == "35.1m"
}

test "each chart's scale is painted with its own numbers" {
  set_time_limit(2m)
  (tab, expected) = bent_starter_at_sea()
  wait(300ms)
  for (gauge, value, label) in [
    (Gauge.lift, 0.0, "0N"), (Gauge.lift, 100.0, "100N"),
    (Gauge.drag, 0.0, "0N"), (Gauge.drag, 50.0, "50N"),
    (Gauge.balance, 0.0, "0°"), (Gauge.balance, -30.0, "-30°"),
  ] {
    line_end = chart_pixel(tab, expected, gauge, expected.last_frame(), value)
    center = line_end - Vector { x: 16.0, y: 6.0 }
    expect read_label(tab, chart_of(gauge), center, Vector { x: 40.0, y: 11.0 }) == label
  }
}

test "the distance counts up with the ride, and stays whole once the result is known" {
  tab = launched()
  expected = Outing(:cove, Design.starter())
  start = expected.frame(expected.voyage.ride?.first else 0).pose.middle.x
  tab.type("Time", "240")
  shown = tab.texts(css(".distance"))[0].cut(' ').0.to_float() else panic("that isn't a distance")
  expect 1.0 < shown and (shown + 0.05).is_near(expected.frame(240).pose.middle.x - start, 0.06)
  skip(tab)
  tab.type("Time", "240")
  expect tab.texts(css(".distance")) == ["5.7 m"]
}

fn newtons(tab: BrowserTab, row: Int) -> F64 {
  tab.texts(css(".readings b"))[row].cut(' ').0.to_float() else panic("that isn't a force")
}

test "before the first wave, buoyancy holds up all 6.9 kg and nothing else acts" {
  tab = launched()

  // The board is still bobbing from its launch, so the readings are averaged.
  var total = 0.0
  for frame in 20..100 by 5 {
    tab.type("Time", "{frame}")
    expect newtons(tab, 0).abs() <= 1.0 and newtons(tab, 2).abs() <= 1.0
    total += newtons(tab, 1)
  }

  expect (total / 16.0).is_near(6.895 * 9.8, 2.0)
  expect tab.texts(css(".readings li"))[4] == "Water level"
}

// A chart's lines are thin, so their colors blend with what's behind them.
fn looks_like(found: TestColor, color: (Int, Int, Int)) -> Bool {
  (found.r - color.0).abs() + (found.g - color.1).abs() + (found.b - color.2).abs() < 90
}

test "the readings and the charts show a steady ride's forces, and nothing that's still to come" {
  tab = new_tab()
  launch_with_nose(tab, 15)
  expected = Outing(:cove, starter_with_nose(15))
  steady = expected.frame(500)
  red = (0xd8, 0x43, 0x2f)

  wind_to(tab, 400)
  expect not looks_like(color_on_chart(tab, expected, :drag, 500, -steady.forces.drag.x), red)

  wind_to(tab, 600)
  for (gauge, value, color) in [
    (Gauge.drag, -steady.forces.drag.x, red),
    (Gauge.lift, steady.forces.lift.y, (0x1a, 0x98, 0x50)),
    (Gauge.lift, steady.forces.buoyancy.y, (0x2f, 0x6f, 0xd6)),
    (Gauge.balance, steady.pose.pitch.to_degrees(), (0x7d, 0x45, 0xc7)),
  ] {
    expect looks_like(color_on_chart(tab, expected, gauge, 500, value), color)
  }

  tab.type("Time", "500")
  forces = [steady.forces.lift.y, steady.forces.buoyancy.y, -steady.forces.drag.x]
  for row, force in forces { expect newtons(tab, row) == force.round() }
  expect tab.texts(css(".readings b"))[3] == "{-steady.pose.pitch.to_degrees().round()}° nose down"
}

test "the balance chart shows both lines even where the board lies along the water" {
  (tab, expected) = bent_starter_at_sea()
  wind_to(tab, 700)

  // In this frame they're less than a pixel apart.
  calm = expected.frame(130)
  expect calm.degrees_above_slope().abs() < 1.3
  board = color_on_chart(tab, expected, :balance, 130, calm.pose.degrees())
  water = color_on_chart(tab, expected, :balance, 130, calm.slope.to_degrees() + 3.0)
  expect looks_like(board, (0x7d, 0x45, 0xc7)) and looks_like(water, (0x6f, 0xd3, 0xe8))
}

test "the charts are shaded for just the ride, and then for the buried nose" {
  tab = launched()
  expected = Outing(:cove, Design.starter())
  ride = expected.voyage.ride else panic("there was no ride")
  wind_to(tab, expected.last_frame())
  chart = chart_of(:drag)
  width = tab.bounding_box(chart).width
  shades = [ride.first - 4, ride.first + 4, ride.last - 4, ride.last + 4].map(number => {
    x = 8.0 + (width - 16.0) * F64(number) / F64(expected.last_frame())
    rgb_at(tab, chart, Vector { x, y: 2.0 })
  })

  yellow = (0xff, 0xf1, 0xb3)
  pink = (0xff, 0xd9, 0xd2)
  expect shades[0] != yellow and shades[1..] == [yellow, yellow, pink]
}

test "dragging along a chart moves the replay, until the button is let go" {
  tab = launched()
  chart = chart_of(:lift)
  width = tab.bounding_box(chart).width
  points = [Vector { x: width / 4.0, y: 20.0 }, Vector { x: width / 2.0, y: 20.0 }]
  stroke(tab, chart, points, is_finger: false)
  tab.point_at(chart, 20.0, 20.0)
  expect seconds(tab).is_near(Outing(:cove, Design.starter()).voyage.seconds() / 2.0, 0.1)
}

test "opening a chart's menu doesn't move the replay" {
  tab = launched()
  tab.type("Time", "60")
  tab.right_click(chart_of(:lift))
  expect seconds(tab) == 1.0
}

test "the picture has the board at its pitch, the iron where it has slid, and each force's arrow" {
  code = "20~0~slack~jug.12.0~softener.15.0~iron.3.0"
  expected = Outing(:cove, decoded(code))
  tab = new_tab("/?beach=cove&board={code}")
  tab.resize(1400, 1000)
  Frame { pose, forces, .. } = expected.frame(300)
  expect pose.pitch < -0.2 and pose.slide > 0.1

  center = pose.place(expected.craft.balance_point(pose.slide))
  along = center + forces.buoyancy * 0.011 - forces.buoyancy / forces.buoyancy.length() * 0.07
  expect color_in_sea(tab, expected, 300, along) == (0x2f, 0x6f, 0xd6)
  (red, _, blue) = color_in_sea(
    tab,
    expected,
    300,
    center + forces.drag * 0.011 - forces.drag / forces.drag.length() * 0.07,
  )
  expect (red, blue) == (0xd8, 0x2f)

  tab.click("Arrows")
  expect color_in_sea(tab, expected, 300, along) != (0x2f, 0x6f, 0xd6)
  iron_body = pose.place(Vector { x: -0.15 + pose.slide + 0.04, y: 0.06 })
  expect color_in_sea(tab, expected, 300, iron_body) == iron_purple
}

test "the face that's lit runs from the crest to the foot, and only during the ride" {
  tab = launched()

  // A low window shows more of the sea.
  tab.resize(1400, 600)
  tab.click("Arrows")
  expected = Outing(:cove, Design.starter())
  first = expected.voyage.ride?.first else 0
  for (number, ahead, is_lit) in [
    (first - 1, 3.5, false),
    (first, -0.6, false),
    (first, 0.6, true),
    (first, 3.5, true),
    (first, 3.7, false),
  ] {
    sea = expected.sea(F64(number))
    x = sea.waves[0].crest + ahead
    color = color_in_sea(tab, expected, number, Vector { x, y: sea.surface(x).height + 0.015 })
    expect (color == (0xff, 0xd9, 0x3b)) == is_lit
  }
}

test "the pace is the board's speed over the wave's, in the frame that's showing" {
  tab = launched()
  tab.type("Time", "400")
  tab.type("Time", "240")
  speed = Outing(:cove, Design.starter()).frame(240).sighting.speed
  expect tab.texts(css(".pace")) == ["{speed * 100 / 380}% of the wave's speed"]
}
