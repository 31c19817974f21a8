import ./helpers/samples { Plan, build }

test "any board that's set aside is saved exactly as it was" (mine: Plan, friends: Plan) {
  shelf = Shelf { board: mine.design(), last_taken: friends.design() }
  expect json.decode<Shelf>(json.encode(shelf)) == shelf
}

test "a friend's board is as it came, whatever order its things were strapped back on in" {
  var shelf = Shelf {}
  shelf.make_way(Design.starter(), build(5, [(:jug, :deck(1)), (:duck, :deck(2))]))
  shelf.make_way(build(5, [(:duck, :deck(2)), (:jug, :deck(1))]), Design())
  expect shelf.board == Design.starter()
}

test "a first board isn't lost by taking its own link and then a friend's" {
  var shelf = Shelf {}
  shelf.make_way(Design.starter(), Design.starter())
  expect shelf.board is none
  shelf.make_way(Design.starter(), Design())
  expect shelf.board == Design.starter()
}
