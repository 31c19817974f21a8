// The rival, as the page shows it.
import test_tabs { BrowserTab, css }
import ./design { Bend }
import ./gauges { Gauge, Trace }
import ./helpers/pixels { color_in_sea, color_on_chart, iron_purple, tape_level }
import ./helpers/playing {
  go_back, launch, launch_with_nose, new_tab, skip, tab_with_old_best, try_noses, visit_beach,
  wind_to,
}
import ./helpers/reading { changes, distances, numbers, pins }
import ./helpers/samples { duck_link, starter_with_nose }
import ./outing { Outing }
import ./vector { Vector }

with test_tabs

test "the result and the workshop compare a board with the newest try, or the pinned one" {
  set_time_limit(2m)
  tab = new_tab()
  launch(tab)
  skip(tab)
  expect distances(tab) == ["5.7 m"] and changes(tab) == [] and tab.count(css(".lead")) == 0
  go_back(tab)
  expect changes(tab) == []
  tab.type("Nose bend", "20")
  expect changes(tab) == ["Since try 1", "Nose 0° → 20°"]

  launch(tab)
  expect distances(tab) == ["0.0 m"]
  skip(tab)
  expect distances(tab) == ["35.1 m", "29.4 m further than try 1"]

  go_back(tab)
  tab.click("Tea tray")
  launch(tab)
  skip(tab)
  expect distances(tab) == ["32.8 m", "2.3 m shorter than try 2"]
  expect changes(tab) == ["Since try 2", "Tea tray added"]
  time = tab.value("Time")
  tab.click("Compare try 1")
  expect tab.value("Time") == time and distances(tab) == ["32.8 m", "27.1 m further than try 1"]
  expect changes(tab) == ["Since try 1", "Nose 0° → 20°", "Tea tray added"]
  tab.reload()
  expect pins(tab) == ["Try 1"] and changes(tab)[0] == "Since try 1"

  // The pinned try can't be its own rival.
  tab.click("Rebuild try 1")
  launch(tab)
  skip(tab)
  expect distances(tab) == ["5.7 m", "27.1 m shorter than try 3"] and numbers(tab) == [1, 3, 2]
  go_back(tab)
  tab.click("Undo")
  launch(tab)
  visit_beach(tab, "Suds Bay")
  skip(tab)
  expect distances(tab) == ["0.0 m"] and pins(tab) == []
  go_back(tab)

  visit_beach(tab, "Laundry Cove")
  tab.click("Compare try 1")
  expect pins(tab) == []
  tab.visit(duck_link)
  skip(tab)
  expect distances(tab) == ["21.0 m", "11.8 m shorter than try 3"] and numbers(tab) == [3, 1, 2]
  expect changes(tab) == [
    "Since try 3",
    "Nose 20° → 5°",
    "Legs 20° → 5°",
    "Detergent jug taken off",
    "Lemonade bottle taken off",
    "Rubber duck added",
    "Tea tray taken off",
    "Sliding iron taken off",
  ]
}

test "an old best can be pinned before anything is launched, and each beach has its own pin" {
  tab = tab_with_old_best()
  expect changes(tab) == ["Since try 1", "Nose 20° → 0°"]
  tab.click("Compare try 1")
  visit_beach(tab, "Suds Bay")
  try_noses(tab, [0, 1])
  for button in ["Compare try 1", "Compare try 2"] { tab.click(button) }
  tab.reload()
  expect pins(tab) == ["Try 2"]
  visit_beach(tab, "Laundry Cove")
  expect pins(tab) == ["Try 1"] and numbers(tab) == [1]
}

test "what another tab launches or pins doesn't change the rival in mid-ride" {
  (first, second) = (new_tab(), new_tab())
  try_noses(first, [0])
  launch_with_nose(first, 20)
  try_noses(second, [8])
  second.click("Compare try 3")
  skip(first)
  expect distances(first) == ["35.1 m", "29.4 m further than try 1"]
  expect numbers(first) == [3, 2, 1] and pins(first) == ["Try 3"]
  go_back(first)
  expect changes(first) == ["Since try 3", "Nose 8° → 20°"]
}

fn starter_outing(nose: Bend) -> Outing { Outing(:cove, starter_with_nose(nose)) }

// The starter at sea with this nose, in a browser that has tried those others first.
fn at_sea(nose: Int, after: [Int]) -> BrowserTab {
  tab = new_tab(browser: "after {after.size} tries")
  try_noses(tab, after)
  launch_with_nose(tab, nose)
  tab.click("Pause")
  tab
}

fn label_at(tab: BrowserTab, frame: Int) -> Text {
  tab.type("Time", "{frame}")
  tab.texts(css(".lead")).join("")
}

test "the label says where the rival is, until its own replay has ended" {
  tab = at_sea(20, after: [0])
  expect tab.texts(css(".lead")) == ["Try 1: level"]
  expect [240, 360, 480].map(frame => label_at(tab, frame))
    == ["Try 1: 0.1 m ahead", "Try 1: 1.9 m behind", "Try 1 has finished"]

  // By its last frame, it's far out of the picture.
  last = starter_outing(0).last_frame()
  expect label_at(tab, last).ends_with(" m behind")
    and label_at(tab, last + 1).ends_with("finished")
}

test "Compare changes the rival at once, while the replay plays on and its launch stays unlisted" {
  tab = at_sea(20, after: [0, 8])
  expect label_at(tab, 360).starts_with("Try 2: ")
  tab.click("Compare try 1")
  expect tab.texts(css(".lead, .clock")) == ["Try 1: 1.9 m behind", "6.0 s"]
  expect pins(tab) == ["Try 1"] and numbers(tab) == [2, 1] and tab.count(css(".margin")) == 0
  tab.click("Play")
  tab.click("Compare try 1")
  expect tab.texts(css(".lead"))[0].starts_with("Try 2: ") and pins(tab) == []
  expect tab.is_visible("Pause") and tab.texts(css(".clock")) == ["6.0 s"]
}

// A point on the body of the starter's iron.
fn iron_in(outing: Outing, frame: Int) -> Vector {
  pose = outing.frame(frame).pose
  pose.place(Vector { x: -0.11 + pose.slide, y: 0.06 })
}

test "the ghost is the rival's own ride, drawn pale, and it's gone once that has ended" {
  set_time_limit(2m)
  (mine, theirs) = (starter_outing(20), starter_outing(0))
  (raced, alone) = (at_sea(20, after: [0]), at_sea(20, after: []))
  for tab in [raced, alone] {
    // A low window shows more of the sea.
    tab.resize(1400, 600)
    tab.click("Arrows")
  }

  // The iron is purple, so it has less green than the sea.
  for frame in [320, 360] {
    ghost = color_in_sea(raced, mine, frame, iron_in(theirs, frame)).1
    sea = color_in_sea(alone, mine, frame, iron_in(theirs, frame)).1
    expect iron_purple.1 + 15 < ghost < sea - 15
    expect color_in_sea(raced, mine, frame, iron_in(mine, frame)) == iron_purple
  }

  // A nose at 4° keeps the ghost's last place in the picture, and doesn't cover it.
  (near, last) = (starter_outing(4), theirs.last_frame())
  for tab in [raced, alone] {
    go_back(tab)
    launch_with_nose(tab, 4)
  }

  raced.click("Compare try 1")
  for (frame, is_there) in [(last, true), (last + 1, false)] {
    colors = [raced, alone].map(tab => color_in_sea(tab, near, frame, iron_in(theirs, last)))
    expect (colors[0] != colors[1]) == is_there
  }
}

test "the ghost has its own iron, though my board has none" {
  var design = starter_with_nose(20)
  design.detach(:iron)
  (mine, theirs) = (Outing(:cove, design), starter_outing(0))
  (raced, alone) = (new_tab(browser: "raced"), new_tab(browser: "alone"))
  try_noses(raced, [0])
  for tab in [raced, alone] {
    for button in ["Sliding iron, on the board", "Put back"] { tab.click(button) }
    launch_with_nose(tab, 20)
    tab.resize(1400, 600)
    tab.click("Arrows")
  }

  expect label_at(raced, 360) == "Try 1: 1.9 m behind" and raced.texts(css(".clock")) == ["6.0 s"]
  greens = [raced, alone].map(tab => color_in_sea(tab, mine, 360, iron_in(theirs, 360)).1)
  expect iron_purple.1 + 15 < greens[0] < greens[1] - 15
  expect color_in_sea(raced, mine, 360, iron_in(mine, 360)).1 > iron_purple.1 + 15
}

test "a rival with a longer ride changes nothing of the replay's length, figures or tape" {
  (raced, alone) = (at_sea(0, after: [20]), at_sea(0, after: []))
  expect raced.attribute("Time", "max") == alone.attribute("Time", "max")
  for frame in [200, 260, 451] {
    views = [raced, alone].map(tab => {
      wind_to(tab, frame)
      box = tab.bounding_box(css("#sea"))
      tape =
        List.filled_by(30, i => tab.color_at(css("#sea"), F64(i) * 15.0, box.height * tape_level))
      (tab.texts(css(".distance, .verdict > h2, .overlay p, .readings b")), tape)
    })

    expect views[0] == views[1]
  }
}

test "the rival's lines are on my charts' scales, and stop where mine or its own replay does" {
  set_time_limit(2m)
  (mine, theirs) = (starter_outing(20), starter_outing(0))
  (raced, alone) = (at_sea(20, after: [0]), at_sea(20, after: []))
  last = theirs.last_frame()

  // Each row has how far I've seen, a frame at which the two rides differ, and whether it's drawn.
  for (seen, trace, frame, is_drawn) in [
    (270, Trace.drag, 400, false),
    (270, Trace.pitch, 400, false),
    (900, Trace.skimming, 280, true),
    (900, Trace.buoyancy, 290, true),
    (900, Trace.drag, 400, true),
    (900, Trace.pitch, 400, true),
    (900, Trace.slope, 400, false),
    (900, Trace.pitch, last - 3, true),
    (900, Trace.pitch, last + 6, false),
  ] {
    gauge = Gauge.all.first_where(it => it.traces().has(trace)) else panic("it has no chart")
    colors = [raced, alone].map(tab => {
      wind_to(tab, seen)
      color_on_chart(tab, mine, gauge, frame, trace.value(theirs.frame(frame)))
    })

    expect (colors[0] != colors[1]) == is_drawn

    // Every line of my own has less red or less green than this.
    if is_drawn { expect colors[0].r > 140 and colors[0].g > 140 }
  }
}
