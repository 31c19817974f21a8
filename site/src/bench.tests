fn at(x: F64, y: F64) -> Vector { Vector { x, y } }

test "a press finds the item or the handle that's under it" {
  design = Design.starter()
  expect grip_at(design, at(-0.3, -0.1)) == :item(:jug)
  expect grip_at(design, at(-0.15, 0.08)) == :item(:iron)
  expect grip_at(design, at(0.84, 0.0)) == :nose
  expect grip_at(design, at(-0.89, -0.34)) == :legs
  expect grip_at(design, at(0.2, 0.3)) is none
}

test "a handle follows the pointer as far as it can go" {
  design = Design.starter()
  expect dragged(design, :nose, at(0.85, 0.2)).nose == 22
  expect dragged(design, :nose, at(-1.0, 1.0)).nose == 45
  expect dragged(design, :nose, at(0.5, -1.0)).nose == -10
  expect dragged(design, :legs, at(0.0, -0.48)).legs == 30
  expect dragged(design, :legs, at(0.0, 5.0)).legs == 0
  expect dragged(design, :legs, at(0.0, -5.0)).legs == 40
}

test "an item snaps to the nearest free strap, and comes off when it's dropped elsewhere" {
  design = Design.starter()
  expect dragged(design, :item(:duck), at(-0.32, -0.1)).fittings.get(:duck)?.spot == :belly(1)
  expect dragged(design, :item(:jug), at(0.32, -0.45)).fittings.get(:jug)?.spot == :front_foot
  expect not dragged(design, :item(:jug), at(0.0, -0.8)).has(:jug)
}

expect Set.of(all_spots().map(spot_name)).size == 20
