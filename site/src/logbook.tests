test "a shorter ride can win a dare, and leaves the best ride and its board alone" {
  var bent = Design()
  bent.nose = 20
  var logbook = Logbook()
  logbook.enter(:mangle, bent, 5600)
  expect Peg.all.map(peg => logbook.has_won(:mangle, peg)) == [true, true, false]
  logbook.enter(:mangle, Design(), 4500)
  expect Peg.all.all(peg => logbook.has_won(:mangle, peg))
  expect logbook.best(:mangle) == Best { centimeters: 5600, design: bent }
  expect logbook.best(:cove) is none and not logbook.has_won(:cove, :ride)
}

test "a longer ride brings its own board, and a tie leaves the earlier one" {
  var logbook = Logbook()
  logbook.enter(:cove, Design(), 500)
  logbook.enter(:cove, Design.starter(), 501)
  logbook.enter(:cove, Design(), 501)
  expect logbook.best(:cove) == Best { centimeters: 501, design: Design.starter() }
}

test "a voyage with no ride isn't a best" {
  var logbook = Logbook()
  logbook.enter(:cove, Design(), 0)
  expect logbook == Logbook()
}

test "a logbook reads back as it was saved" {
  var logbook = Logbook()
  logbook.enter(:suds, Design.starter(), 1600)
  expect json.try_decode<Logbook>(json.encode(logbook)) == logbook
}
