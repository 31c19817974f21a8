import ./design { all_spots }
import ./craft { Craft }
import ./helpers/samples { build }
import ./voyage { Voyage }

fn pegs_won(beach: Beach, design: Design) -> List<Peg> {
  centimeters = Voyage(Craft(design), beach.surf()).centimeters()
  Peg.all.filter(peg => wins(beach, peg, design, centimeters))
}

test "every peg can be won" {
  var skimmer = build(15, [(:lemonade, :deck(1)), (:jug, :front_foot), (:tea_tray, :belly(3))])
  skimmer.spring = :slack
  skimmer.attach(:baking_sheet, :belly(4))
  skimmer.attach(:iron, :deck(4))
  skimmer.attach(:brick, :deck(7))
  skimmer.attach(:sock, :deck(3))
  expect pegs_won(:cove, skimmer) == Peg.all

  var light =
    build(25, [(:lemonade, :front_foot), (:milk, :belly(4)), (:tea_tray, :belly(2))], legs: 10)
  light.tilt(:tea_tray, -6)
  expect pegs_won(:suds, light) == Peg.all

  var keeled =
    build(10, [(:jug, :belly(3)), (:softener, :belly(5)), (:lemonade, :belly(2))], legs: 25)
  keeled.attach(:milk, :belly(1))
  keeled.attach(:dustpan, :deck(7))
  keeled.attach(:brick, :back_foot)
  expect pegs_won(:washboard, keeled) == Peg.all

  flat = build(0, [(:jug, :belly(5)), (:lemonade, :belly(4)), (:tea_tray, :belly(2))])
  expect pegs_won(:mangle, flat) == Peg.all

  var laden = build(15, [
    (:jug, :deck(1)), (:softener, :deck(7)), (:lemonade, :belly(7)), (:milk, :belly(4)),
    (:duck, :deck(6)), (:tea_tray, :belly(5)), (:baking_sheet, :belly(2)), (:dustpan, :deck(8)),
    (:saucepan, :deck(0)), (:iron, :deck(2)), (:brick, :belly(3)), (:sock, :deck(4)),
  ])
  laden.tilt(:baking_sheet, 6)
  expect pegs_won(:rinse, laden) == Peg.all
}

test "the starter wins nothing as it comes" {
  for beach in Beach.all { expect pegs_won(beach, Design.starter()) == [] }
}

test "a dare needs its condition as well as its distance" {
  expect not wins(:cove, :dare, build(0, [(:iron, :deck(3)), (:brick, :deck(4))]), 9000)
  expect not wins(:suds, :dare, build(0, [(each(Item.jug, Item.softener), :deck(3))]), 9000)
  expect not wins(:washboard, :dare, build(0, [], legs: 24), 9000)
  expect not wins(:mangle, :dare, build(1, []), 9000)
  expect not wins(:rinse, :dare, Design.starter(), 9000)
  expect wins(:mangle, :dare, Design(), 4500) and not wins(:mangle, :dare, Design(), 4499)
}

// The whole basket, but for the things that are named.
fn laden_without(left: [Item]) -> Design {
  var design = Design()
  for i, item in Item.all {
    if not left.has(item) {
      expect design.attach(item, if item == :iron { :deck(0) } else { all_spots()[i + 1] })
    }
  }

  design
}

test "each peg is won at the very distance that it names, and not a centimeter sooner" {
  (beach, design, (ride, long_ride, dare), words) = each(
    (Beach.cove, laden_without([]), (15, 45, 35), "with all three weights aboard"),
    (Beach.suds, Design(), (15, 42, 35), "without the jug or the softener"),
    (Beach.washboard, build(0, [], legs: 25), (15, 42, 30), "with the legs open 25° or more"),
    (Beach.mangle, Design(), (20, 55, 45), "without bending the nose up"),
    (Beach.rinse, laden_without([]), (30, 65, 50), "with the whole basket aboard"),
  )
  expect Peg.all.map(peg => describe(beach, peg))
    == ["Ride {ride} m", "Ride {long_ride} m", "Ride {dare} m {words}"]

  for (peg, meters) in [(Peg.ride, ride), (Peg.long_ride, long_ride), (Peg.dare, dare)] {
    expect wins(beach, peg, design, meters * 100) and not wins(beach, peg, design, meters * 100 - 1)
  }
}

test "leaving one thing behind loses just the dares that ask for it" {
  left = each(Item.all)
  design = laden_without([left])
  expect not wins(:rinse, :dare, design, 9000)
  expect wins(:cove, :dare, design, 9000) == (left is not :iron | :brick | :sock)
}

expect [0, 9, 1499, 1500].map(meters_text) == ["0.0 m", "0.0 m", "14.9 m", "15.0 m"]
