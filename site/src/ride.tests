// A board in the middle of a face that moves at 4 m/s.
fn on_wave(wave: Int, x: Int, speed: Int = 400) -> Sighting {
  face = Face { wave, crest: x - 100, foot: x + 200, speed: 400 }
  Sighting { x, speed, nose_depth: 0, is_upright: true, face }
}

fn stretch(wave: Int, from: Int, count: Int) -> List<Sighting> {
  List.filled_by(count, i => on_wave(wave, from + 7 * i))
}

test "a board rides only on the face, at pace, upright and with its nose clear" {
  riding = on_wave(1, 500)
  expect standing(riding) == :riding(1)
  expect standing(Sighting { ..riding, speed: 320 }) == :riding(1)
  expect standing(Sighting { ..riding, speed: 319 }) == :too_slow
  expect standing(Sighting { ..riding, x: each(399, 701) }) == :off_the_face
  expect standing(Sighting { ..riding, face: none }) == :off_the_face
  expect standing(Sighting { ..riding, nose_depth: 13 }) == :nose_buried
  expect standing(Sighting { ..riding, is_upright: false }) == :capsized
}

test "a wave has to be held for a second" {
  expect best_ride([]) is none
  expect best_ride(stretch(0, 0, 60)) is none
  expect best_ride(stretch(0, 0, 61)) == Ride { wave: 0, first: 0, last: 60, centimeters: 420 }
}

test "rides on two waves aren't added, even with no gap between them" {
  sightings = stretch(0, 0, 70) + stretch(1, 490, 101)
  expect best_ride(sightings) == Ride { wave: 1, first: 70, last: 170, centimeters: 700 }
}

test "falling behind for an instant ends the ride" {
  sightings = stretch(0, 0, 101) + [on_wave(0, 707, speed: 100)] + stretch(0, 714, 70)
  expect best_ride(sightings) == Ride { wave: 0, first: 0, last: 100, centimeters: 700 }
}
