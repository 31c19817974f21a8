import ./helpers/samples { build }

test "the distance grows only during the ride, and ends at the ride's length" {
  outing = Outing(:cove, Design.starter())
  ride = outing.voyage.ride else panic("there was no ride")
  expect outing.centimeters_by(0) == 0 and outing.centimeters_by(ride.first) == 0
  expect 0 < outing.centimeters_by(ride.first + 30) < ride.centimeters
  expect outing.centimeters_by(outing.last_frame()) == ride.centimeters
  expect outing.pace(ride.first - 1) < 80 and outing.pace(ride.first) >= 80
}

test "the commentary follows the starter from its launch to its dive" {
  outing = Outing(:cove, Design.starter())
  var said = List<Text>()
  for number in 0..=outing.last_frame() {
    if said.last() != outing.commentary(number) { said.push(outing.commentary(number)) }
  }

  expect said[..4].join("; ")
    == "Waiting for a wave; On the face, but too slow; Riding wave 1!; Nose buried!"
}

test "the sea that's drawn for a frame is the one that was judged" {
  outing = Outing(each(Beach.all), Design.starter())
  for number, frame in outing.voyage.frames {
    face = frame.sighting.face else continue
    expect outing.sea(F64(number)).waves[face.wave].crest.is_near(F64(face.crest) / 100.0, 0.0051)
  }
}

test "the pace reads 80% or more just when the judge finds it fast enough" {
  outing = Outing(each(Beach.all), Design.starter())
  for number, frame in outing.voyage.frames {
    face = frame.sighting.face else continue
    expect (outing.pace(number) >= 80) == (5 * frame.sighting.speed >= 4 * face.speed)
  }
}

test "a pose between two frames is between their poses" {
  outing = Outing(:cove, Design.starter())
  (from, to) = (outing.frame(200).pose.middle.x, outing.frame(201).pose.middle.x)
  expect outing.pose(200.25).middle.x.is_near(0.75 * from + 0.25 * to, 1e-9)
}

test "only the ride that's scored is called riding, and a shorter hold isn't" {
  var holds = 0
  for beach in Beach.all {
    outing = Outing(beach, Design.starter())
    for number in 0..=outing.last_frame() {
      said = outing.commentary(number)
      is_scored = outing.voyage.ride is some(ride) and ride.first <= number <= ride.last
      expect said.starts_with("Riding") == is_scored
      if said.ends_with("has hold of it") { holds += 1 }
    }
  }

  expect holds > 0
}

test "a board that goes down is said to be sinking" {
  outing = Outing(:cove, build(0, [(:iron, :deck(4)), (:brick, :deck(3))]))
  expect outing.commentary(outing.last_frame()) == "Sinking"
}

test "a wave that's missed is said to have rolled under" {
  outing = Outing(:mangle, Design())
  expect outing.commentary(240) == "Wave 1 has rolled under"
}
