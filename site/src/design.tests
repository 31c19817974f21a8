test "attaching an item a second time moves it, and keeps its tilt" {
  var design = Design()
  design.attach(:tea_tray, :belly(1))
  design.tilt(:tea_tray, 8)
  design.attach(:tea_tray, :front_foot)
  expect design.attached() == [:tea_tray]
  expect design.fittings.get(:tea_tray) == Fitting { spot: :front_foot, tilt: 8 }
  expect design.in_basket().size == 11
}

test "a strap that's taken is refused until it's free again" {
  var design = Design()
  expect design.attach(:jug, :deck(2))
  expect not design.attach(:duck, :deck(2))
  expect design.attach(:duck, :belly(2))
  design.detach(:jug)
  expect design.attach(:duck, :deck(2))
  expect design.attached() == [:duck]
}

test "the iron goes only on the flat of the deck" {
  expect all_spots().filter(spot => suits(:iron, spot)).size == 7
  expect suits(:iron, :deck(6)) and not suits(:iron, :deck(7)) and not suits(:iron, :belly(3))
  expect all_spots().count(spot => suits(:brick, spot)) == 20
}

test "a float can't be tilted, and nor can a tray that's still in the basket" {
  var design = Design()
  design.attach(:jug, :deck(0))
  before = design
  design.tilt(:jug, 10)
  design.tilt(:tea_tray, 10)
  expect design == before
}
