import test_tabs { css, open_tab, wait }
import ./basket { Item }
import ./design { Design, Spot }
import ./helpers/pixels { rgb_at }
import ./helpers/samples { Plan, build }
import ./motion { Motion, steps_a_second }
import ./sea { Sea }

fn bathe(fittings: [(Item, Spot)]) -> Bath {
  var design = Design()
  for (item, spot) in fittings { design.attach(item, spot) }
  Bath(Craft(design))
}

test "a bare board floats level" {
  bath = bathe([])
  expect bath.flotation == :floats and bath.pose.pitch.to_degrees().abs() < 0.5
}

test "a float on the deck does nothing until it's wet, and one below lifts the board" {
  bare = bathe([]).pose.middle.y
  expect bathe([(:lemonade, :deck(3))]).pose.middle.y <= bare
  expect bathe([(:lemonade, :belly(3))]).pose.middle.y > bare + 0.003
}

test "the heavy end sits lower" {
  expect bathe([(:sock, :deck(0)), (:jug, :belly(5))]).pose.pitch > 0.02
  expect bathe([(:sock, :deck(8)), (:jug, :belly(2))]).pose.pitch < -0.02
}

test "too much weight sinks it, and weight at one end stands it up" {
  expect bathe([(:iron, :deck(4)), (:brick, :deck(3))]).flotation == :sinks
  expect bathe([(:iron, :deck(0)), (:brick, :belly(0)), (:jug, :deck(8))]).flotation == :capsizes
}

test "a board that takes its time to turn over isn't said to float" {
  var design = Design()
  design.legs = 12
  design.attach(:milk, :front_foot)
  expect Bath(Craft(design)).summary() == "Topples over"
}

// Lets go of a craft in calm water, and moves it as a voyage would.
fn after_floating(craft: Craft, start: Pose, seconds: Int) -> Pose {
  var motion = Motion {
    position: start.place(craft.hull_center),
    pitch: start.pitch,
    slide: start.slide,
  }

  for _ in 0..seconds * steps_a_second { _ = motion.step(craft, Sea.calm()) }
  motion.pose(craft)
}

test "a board that's put in calm water as the bath shows it stays that way" (plan: Plan) {
  set_time_limit(2m)
  craft = Craft(plan.design())
  bath = Bath(craft)
  held_under = Motion { position: Vector { y: -1.0 } }.water_forces(craft, Sea.calm())
  expect (bath.flotation == :sinks) == (held_under.buoyancy.y < craft.kilograms() * 9.8)
  if bath.flotation == :sinks { return }

  later = after_floating(craft, bath.pose, 5)
  expect (later.pitch - bath.pose.pitch).to_degrees().abs() < 0.1
  expect later.middle.y.is_near(bath.pose.middle.y, 0.001)
  expect later.slide.is_near(bath.pose.slide, 0.001)
  expect (bath.flotation == :floats) == (later.degrees().abs() < 60.0)
}

// A board that's balanced on end would stay there too, and many could rest either way up.
test "the bath shows the rest that a board comes to from level" {
  set_time_limit(2m)
  spot = each(Spot.deck(0), Spot.deck(8), Spot.belly(3), Spot.back_foot, Spot.front_foot)
  craft = Craft(build(20, [(each(Item.jug, Item.milk), spot), (:iron, :deck(4))], legs: 12))
  rest = after_floating(craft, Pose {}, 90)
  expect (rest.pitch - Bath(craft).pose.pitch).to_degrees().abs() < 1.0
}

test "the bath test weighs the board, and says whether it floats" with test_tabs {
  tab = open_tab("/")

  // The board is 5.045 kg and 5.521 liters. Its three things add 1.85 kg and 7.6 liters.
  expect tab.texts(css(".bath p")) == ["Weighs 6.9 kg, and can float 13.1 kg"]
  tab.click("Strip it")
  expect tab.texts(css(".bath [role=status]")) == ["Floats level"]
  tab.click("Doorstop brick")
  expect tab.texts(css(".bath p")) == ["Weighs 7.5 kg, and can float 6.7 kg"]
  expect tab.texts(css(".bath [role=status]")) == ["Sinks"]
  tab.type("Place", "Beneath, at the nose")
  tab.click("Detergent jug")
  tab.type("Place", "Beneath, at the tail")
  expect tab.texts(css(".bath [role=status]")) == ["Topples over"]
}

test "the bath draws the heavy end lower, and the float that it hangs from in the water"
    with test_tabs {
  tab = open_tab("/")
  tab.click("Strip it")
  tab.click("Detergent jug")
  tab.type("Place", "On top, at the nose")
  tab.click("Doorstop brick")
  tab.type("Place", "On top, at the tail")
  wait(50ms)

  // The jug has to be half under to hold the rest up, so it's the jug that breaks the surface.
  box = tab.bounding_box(css("#bath"))
  above_surface = box.height / 2.0 - 0.11 * min(box.width / 1.9, box.height / 0.72)
  row = List.filled_by(80, i => {
    rgb_at(tab, css("#bath"), Vector { x: box.width / 2.0 - 60.0 + F64(i) * 1.5, y: above_surface })
  })

  expect row.has((0xff, 0x8a, 0x3d))
}
