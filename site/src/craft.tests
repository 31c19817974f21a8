import ./helpers/samples { Plan }

fn is_at(point: Vector, x: F64, y: F64) -> Bool { (point - Vector { x, y }).length() < 1e-3 }

// The board is 0.492 square meters, at 7 kg and 10 liters each. The legs add 1.6 kg and 0.6 liters.
test "a bare board weighs a little less than the water that it can push aside" {
  craft = Craft(Design())
  expect craft.kilograms().is_near(5.045, 0.001) and craft.liters().is_near(5.521, 0.001)
}

test "each attached item is counted once, however often it's been moved" (
  moves: List<(Item, Spot)>,
) {
  var design = Design()
  var used = Set<Item>()
  for (item, spot) in moves {
    if design.attach(item, spot) { used.add(item) }
  }

  extras = Item.all.filter(item => used.has(item))
  craft = Craft(design)
  expect craft.kilograms().is_near(5.045 + extras.sum(item => item.kilograms), 0.001)
  expect craft.liters().is_near(5.521 + extras.sum(item => item.liters), 0.001)
}

test "every part is within the sizes that the proofs about buoyancy cover" (plan: Plan) {
  craft = Craft(plan.design())
  var parts = craft.hull
  if craft.slider is some(slider) { parts.push(slider.iron) }
  for part in parts {
    expect 0.001 <= part.length <= 5.0 and 0.001 <= part.height <= 5.0
    expect 0.0 <= part.liters <= 100.0 and part.heading.length().is_near(1.0, 1e-9)
  }
}

test "bending the nose lifts its tip and its straps, and leaves the rest alone" {
  var design = Design()
  design.nose = 30
  expect is_at(Craft(design).nose_tip, 0.653, 0.175)
  expect is_at(mount_of(design, :deck(8)).point, 0.559, 0.138)
  expect is_at(mount_of(design, :belly(0)).point, -0.6, -0.015)
}

test "opening the legs lowers the feet and the balance point" {
  var design = Design()
  folded = Craft(design).balance_point(0.0)
  design.legs = 30
  expect is_at(mount_of(design, :front_foot).point, 0.290, -0.48)
  expect is_at(mount_of(design, :back_foot).point, -0.490, -0.48)
  expect Craft(design).balance_point(0.0).y.is_near(folded.y - 1.6 * 0.225 / 5.045, 0.001)
}

test "the iron moves the balance point as it slides, and its rail stops at the ends of the deck" {
  var design = Design()
  design.attach(:iron, :deck(1))
  craft = Craft(design)
  shift = craft.balance_point(0.2).x - craft.balance_point(0.0).x
  expect shift.is_near(0.2 * 1.6 / 6.645, 0.001)

  slider = craft.slider else panic("the iron is missing")
  expect slider.back_stop.is_near(-0.15, 1e-9) and slider.front_stop == 0.25
}
