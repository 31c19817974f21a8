import ./basket { Item }
import ./beaches { Beach }
import ./design { Bend, Design, Spot, Spread, Spring, Tilt }
import ./ride { standing }

fn starter_with_nose(nose: Bend) -> Voyage {
  var design = Design.starter()
  design.nose = nose
  Voyage(Craft(design), Beach.cove.surf())
}

test "the starter buries its nose, and bending the nose up saves it" {
  flat = starter_with_nose(0)
  expect flat.centimeters() < 1000
  expect flat.frames.any(frame => standing(frame.sighting) == :nose_buried)

  bent = starter_with_nose(15)
  expect bent.centimeters() > 3000
  expect bent.frames.all(frame => standing(frame.sighting) != :nose_buried)
}

test "a ride stays on the slope of the real surface, and covers the ground that the wave does" {
  voyage = starter_with_nose(15)
  ride = voyage.ride else panic("there was no ride")
  for i in ride.first..=ride.last {
    sea = Beach.cove.surf().at(seconds_at(i))
    x = voyage.frames[i].pose.middle.x
    expect sea.surface(x).slope < 0.01 and -0.01 <= x - sea.waves[ride.wave].crest <= 3.61
  }

  expect (F64(ride.centimeters) / 100.0).is_near(3.8 * seconds_at(ride.last - ride.first), 3.6)
  expect voyage.frames.size == ride.last + 180
}

test "drifting shoreward on waves that roll under isn't a ride" {
  voyage = Voyage(Craft(Design()), Beach.mangle.surf())
  expect voyage.ride is none
  expect (voyage.frames.last()?.sighting.x else 0) > 1000
}

test "the order of building makes no difference" {
  var backward = Design()
  backward.legs = 20
  backward.attach(:iron, :deck(3))
  backward.attach(:lemonade, :belly(7))
  backward.attach(:jug, :belly(2))
  expect Voyage(Craft(backward), Beach.cove.surf()) == starter_with_nose(0)
}

test "no design is flung about by the arithmetic" (
  nose: Bend,
  legs: Spread,
  spring: Spring,
  fittings: List<(Item, Spot, Tilt)>,
  beach: Beach,
) {
  set_time_limit(3m)
  var design = Design()
  (design.nose, design.legs, design.spring) = (nose, legs, spring)
  for (item, spot, tilt) in fittings {
    design.attach(item, spot)
    design.tilt(item, tilt)
  }

  for frame in Voyage(Craft(design), beach.surf()).frames {
    expect frame.sighting.speed.abs() < 1000 and -3.0 < frame.pose.middle.y < 3.0
    expect frame.pose.slide.abs() < 0.32 and frame.forces.total().length() < 3000.0
  }
}
