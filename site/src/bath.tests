import ./basket { Item }
import ./design { Design, Spot }

fn bathe(fittings: [(Item, Spot)]) -> Bath {
  var design = Design()
  for (item, spot) in fittings { design.attach(item, spot) }
  Bath(Craft(design))
}

test "a bare board floats level" {
  bath = bathe([])
  expect bath.flotation == :floats and bath.pose.pitch.to_degrees().abs() < 0.5
}

test "a float on the deck does nothing until it's wet, and one below lifts the board" {
  bare = bathe([]).pose.middle.y
  expect bathe([(:lemonade, :deck(3))]).pose.middle.y <= bare
  expect bathe([(:lemonade, :belly(3))]).pose.middle.y > bare + 0.003
}

test "the heavy end sits lower" {
  expect bathe([(:sock, :deck(0)), (:jug, :belly(5))]).pose.pitch > 0.02
  expect bathe([(:sock, :deck(8)), (:jug, :belly(2))]).pose.pitch < -0.02
}

test "too much weight sinks it, and weight at one end stands it up" {
  expect bathe([(:iron, :deck(4)), (:brick, :deck(3))]).flotation == :sinks
  expect bathe([(:iron, :deck(0)), (:brick, :belly(0)), (:jug, :deck(8))]).flotation == :capsizes
}

test "a board that takes its time to turn over isn't said to float" {
  var design = Design()
  design.legs = 12
  design.attach(:milk, :front_foot)
  expect Bath(Craft(design)).summary() == "Topples over"
}
