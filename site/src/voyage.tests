import ./basket { Item }
import ./beaches { Beach }
import ./design { Bend, Design, Spot, Spread, Spring, Tilt }
import ./helpers/samples { build, sample_surf, starter_with_nose }
import ./ride { standing }
import ./vector { Vector }

fn starters_voyage(nose: Bend) -> Voyage {
  Voyage(Craft(starter_with_nose(nose)), Beach.cove.surf())
}

test "the starter buries its nose, and bending the nose up saves it" {
  flat = starters_voyage(0)
  expect flat.centimeters() < 1000
  expect flat.frames.any(frame => standing(frame.sighting) == :nose_buried)

  bent = starters_voyage(15)
  expect bent.centimeters() > 3000
  expect bent.frames.all(frame => standing(frame.sighting) != :nose_buried)
}

test "a ride stays on the slope of the real surface, and covers the ground that the wave does" {
  voyage = starters_voyage(15)
  ride = voyage.ride else panic("there was no ride")
  for i in ride.first..=ride.last {
    sea = Beach.cove.surf().at(seconds_at(i))
    x = voyage.frames[i].pose.middle.x
    expect sea.surface(x).slope < 0.01 and -0.01 <= x - sea.waves[ride.wave].crest <= 3.61
  }

  expect (F64(ride.centimeters) / 100.0).is_near(3.8 * seconds_at(ride.last - ride.first), 3.6)
  expect voyage.frames.size == ride.last + 180
}

// Two waves that are 1 m and 0.5 m high, with faces 3 m long, which die between 10 m and 30 m.
// After four seconds their crests are at 5 m and -12 m.
test "a face has its own wave's number, crest and foot, and goes when the wave is under 5 cm" {
  sea = sample_surf.at(4.0)
  expect nearest_face(sea, 6.0) == Face { wave: 0, crest: 500, foot: 800, speed: 400 }
  expect nearest_face(sea, -9.0) == Face { wave: 1, crest: -1200, foot: -900, speed: 400 }
  expect nearest_face(sample_surf.at(9.95), 30.0)?.crest == 2880
  expect nearest_face(sample_surf.at(10.05), 30.0) is none
  expect nearest_face(Sea.calm(), 0.0) is none
}

// This looks at the surface alone, and not at the list of waves that the judge is told about.
test "at every beach, a place is on a face just where the water slopes down toward the shore" {
  surf = Surf { ..each(Beach.all).surf(), chop: 0.0 }
  var waves_met = List<Int>()
  for tenths in 0..350 by 3 {
    sea = surf.at(F64(tenths) / 10.0)
    for x in -500..10_000 by 23 {
      face = nearest_face(sea, F64(x) / 100.0)
      surface = sea.surface(F64(x) / 100.0)
      if face is some(it) and it.crest < x < it.foot {
        expect surface.slope < 0.0 and sea.surface(F64(it.crest) / 100.0).height > 0.0499
        if x == 6 and waves_met.last() != it.wave { waves_met.push(it.wave) }
      } else if face is not some(it) or (x != it.crest and x != it.foot) {
        expect surface.slope >= 0.0 or surface.height < 0.05
      }
    }
  }

  expect waves_met == [0, 1, 2]
}

test "the speed that's judged is the speed at which the hull's balance point covers the ground" {
  craft = Craft(Design.starter())
  frames = Voyage(craft, each(Beach.all).surf()).frames
  places = frames.map(frame => frame.pose.place(craft.hull_center).x * 100.0)
  for i in 1..frames.size {
    speeds = [frames[i - 1].sighting.speed, frames[i].sighting.speed]
    expect ((places[i] - places[i - 1]) * 60.0).is_near(F64(speeds.sum()) / 2.0, 5.0)
  }
}

test "the forces that are charted, with gravity, are the ones that move the craft" {
  craft = Craft(build(15, [(:jug, :belly(4)), (:tea_tray, :belly(2))]))
  frames = Voyage(craft, Beach.cove.surf()).frames
  var velocity = Vector {}, place = craft.hull_center
  for frame in frames[1..400] {
    gain = (frame.forces.total() / craft.kilograms() - Vector { y: 9.8 }) / 60.0
    place += (velocity + gain * 0.55) / 60.0
    velocity += gain
    expect (velocity.x * 100.0).is_near(F64(frame.sighting.speed), 0.501)
    expect (frame.pose.place(craft.hull_center) - place).length() < 0.001
  }

  expect velocity.x > 3.0
}

test "a frame has the slope of the water under the board, and its speed through that water" {
  sea = sample_surf.at(4.0)
  craft = Craft(Design())

  // Halfway down a face that's 1 m high and 3 m long, the water is 5/16 m high and slopes by a
  // half. It runs at 5/8 m/s, and rises at 27/16 m/s.
  motion = Motion {
    position: Vector { x: 6.5, y: 0.3125 } + craft.hull_center,
    velocity: Vector { x: 0.625 + 3.0, y: 1.6875 - 4.0 },
  }

  frame = observe(craft, motion, sea, Forces {})
  expect frame.slope.tan().is_near(-0.5, 1e-9) and frame.water_speed.is_near(5.0, 1e-9)
}

test "drifting shoreward on waves that roll under isn't a ride" {
  voyage = Voyage(Craft(Design()), Beach.mangle.surf())
  expect voyage.ride is none
  expect (voyage.frames.last()?.sighting.x else 0) > 1000
}

// Each board ends its voyage in a different way.
test "a voyage ends after three seconds capsized, sunk or in the shallows" {
  var slick = build(25, [(:jug, :deck(2)), (:milk, :belly(8)), (:duck, :deck(3))])
  slick.attach(:tea_tray, :belly(2))
  slick.attach(:baking_sheet, :belly(5))
  (design, is_capsized, is_sunk, is_ashore) = each(
    (build(25, [(:jug, :belly(1)), (:sock, :belly(8))]), true, false, false),
    (build(0, [(:iron, :deck(4)), (:brick, :deck(3))]), false, true, false),
    (slick, false, false, true),
  )
  states = drift(Craft(design), Beach.cove.surf()).map(frame => {
    pose = frame.pose
    (pose.degrees().abs() >= 60.0, pose.middle.y < -0.7, pose.middle.x > 50.0)
  })

  last_afloat = states.find_last_where(it => it == (false, false, false)) else panic("it never was")
  expect states.size - 1 - last_afloat == 180
  expect states[last_afloat + 1] == (is_capsized, is_sunk, is_ashore)
}

test "a board that rights itself in time gets its three seconds afresh" {
  craft = Craft(build(0, [(:iron, :deck(0)), (:brick, :belly(0)), (:jug, :deck(8))]))
  frames = drift(craft, Beach.cove.surf())
  expect frames.count(frame => not frame.sighting.is_upright) > 180
  expect frames.last()?.sighting.is_upright == true
}

test "a voyage that isn't stranded ends once the last crest is 4 m past the board" {
  surf = each(Beach.all).surf()
  craft = Craft(build(30, [(:jug, :belly(7))], legs: 40))
  frames = drift(craft, surf)
  last = frames.size - 1
  lead = surf.at(seconds_at(last)).waves[2].crest - frames[last].pose.place(craft.hull_center).x
  expect 4.0 < lead < 4.1
}

test "the limit on frames never cuts a set short" {
  surf = each(Beach.all).surf()
  expect surf.at(seconds_at(most_frames)).waves.all(wave => wave.crest > surf.shore + 10.0)
}

test "the order of building makes no difference" {
  var backward = Design()
  backward.legs = 20
  backward.attach(:iron, :deck(3))
  backward.attach(:lemonade, :belly(7))
  backward.attach(:jug, :belly(2))
  expect Voyage(Craft(backward), Beach.cove.surf()) == starters_voyage(0)
}

test "no design is flung about by the arithmetic" (
  nose: Bend,
  legs: Spread,
  spring: Spring,
  fittings: List<(Item, Spot, Tilt)>,
  beach: Beach,
) {
  set_time_limit(3m)
  var design = Design()
  (design.nose, design.legs, design.spring) = (nose, legs, spring)
  for (item, spot, tilt) in fittings {
    design.attach(item, spot)
    design.tilt(item, tilt)
  }

  for frame in Voyage(Craft(design), beach.surf()).frames {
    expect frame.sighting.speed.abs() < 1000 and -3.0 < frame.pose.middle.y < 3.0
    expect frame.slope.tan().abs() < 2.0  // The proofs about buoyancy cover slopes up to 10.
    expect frame.pose.slide.abs() < 0.32 and frame.forces.total().length() < 3000.0
  }
}
