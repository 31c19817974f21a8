import ./helpers/samples { sample_surf }

test "a crest moves at the wave's speed, and the water there at its share of that" {
  sea = sample_surf.at(4.0)
  expect sea.waves.map(wave => wave.crest) == [5.0, -12.0]
  expect sea.surface(5.0) == Surface { height: 1.0, slope: 0.0, current: Vector { x: 2.0 } }
  expect sea.surface(-12.0).height == 0.5
  expect sea.surface(8.0) == Surface { height: 0.0, slope: 0.0, current: Vector {} }
}

test "a wave shrinks between the marks, and is gone after the last" {
  expect sample_surf.at(6.5).waves[0] == Wave { crest: 15.0, height: 0.75, crest_current: 1.5 }
  expect sample_surf.at(12.0).waves[0].height == 0.0
}

test "the slope and the rise of the water agree with the shape of the surface" (place: u8) {
  surf = Surf { ..sample_surf, chop: each(0.0, 0.1) }
  x = F64(place) / 10.0 - 15.0
  tiny = 1e-6
  here = surf.at(4.0).surface(x)
  expect here.slope.is_near((surf.at(4.0).surface(x + tiny).height - here.height) / tiny, 1e-4)

  later = surf.at(4.0 + tiny).surface(x + here.current.x * tiny)
  expect here.current.y.is_near((later.height - here.height) / tiny, 1e-4)
}

test "the current weakens with depth" {
  sea = sample_surf.at(4.0)
  water = sea.water(Vector { x: 5.0, y: 0.2 })
  expect water.depth.is_near(0.8, 1e-9) and water.velocity.x.is_near(1.0, 1e-9)
  expect sea.water(Vector { x: 5.0, y: -1.0 }).velocity == Vector {}
}

test "the sand comes out of the water at the shore" {
  sea = sample_surf.at(0.0)
  expect sea.bed(0.0) == -2.4 and sea.bed(40.0) == 0.0 and sea.bed(41.0) > 0.0
}
