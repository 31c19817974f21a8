import ./helpers/samples { Plan, build }

test "any board that's set aside is saved exactly as it was" (mine: Plan, friends: Plan) {
  set_aside = SetAside { board: mine.design(), last_friends_board: friends.design() }
  expect json.decode<SetAside>(json.encode(set_aside)) == set_aside
}

test "a friend's board is as it came, whatever order its things were strapped back on in" {
  var set_aside = SetAside {}
  set_aside.make_way(Design.starter(), build(5, [(:jug, :deck(1)), (:duck, :deck(2))]))
  set_aside.make_way(build(5, [(:duck, :deck(2)), (:jug, :deck(1))]), Design())
  expect set_aside.board == Design.starter()
}

test "a first board isn't lost by taking its own link and then a friend's" {
  var set_aside = SetAside {}
  set_aside.make_way(Design.starter(), Design.starter())
  expect set_aside.board is none
  set_aside.make_way(Design.starter(), Design())
  expect set_aside.board == Design.starter()
}

test "a spring that can't be seen makes a board worth keeping only while nothing is set aside" {
  var stiff = Design()
  stiff.spring = :stiff
  var empty = SetAside {}, full = SetAside { board: Design.starter() }
  empty.make_way(stiff, Design())
  full.make_way(stiff, Design())
  expect empty.board == stiff and full.board == Design.starter()
}
