import ./beaches { Beach }
import ./design { Design }
import ./helpers/samples { Plan }

fn with_iron() -> Craft {
  var design = Design()
  design.attach(:iron, :deck(4))
  Craft(design)
}

fn run(craft: Craft, take motion: Motion, steps: Int) -> Motion {
  for _ in 0..steps { _ = motion.step(craft, Sea.calm()) }
  motion
}

fn balance_point(craft: Craft, motion: Motion) -> Vector {
  motion.pose(craft).place(craft.balance_point(motion.slide))
}

test "in the air, the craft falls like a stone, however it spins and the iron rattles" {
  craft = with_iron()
  start = Motion { position: Vector { y: 100.0 }, spin: 3.0, slide: 0.2 }
  places = [0, 300, 600].map(steps => balance_point(craft, run(craft, start, steps)))
  acceleration = (places[0] + places[2] - places[1] * 2.0) / 0.25
  expect acceleration.x.is_near(0.0, 0.02) and acceleration.y.is_near(-9.8, 0.02)
}

// The water's forces, added up from where the picture has each part now and an instant later.
fn forces_by_parts(craft: Craft, motion: Motion, sea: Sea) -> Forces {
  instant = 1e-7
  later = Motion {
    ..motion,
    position: motion.position + motion.velocity * instant,
    pitch: motion.pitch + motion.spin * instant,
    slide: motion.slide + motion.slide_speed * instant,
  }

  var parts = craft.hull.map(part => (part, 0.0))
  if craft.slider is some(slider) { parts.push((slider.iron, 1.0)) }

  var total = Forces {}
  for (part, looseness) in parts {
    places = [motion, later].map(
      it => it.pose(craft).place(part.center + Vector { x: it.slide * looseness })
    )
    heading = Vector.at_angle(motion.pitch + part.heading.angle())
    total += water_forces(part, heading, (places[1] - places[0]) / instant, sea.water(places[0]))
  }

  total
}

fn is_close(a: Vector, b: Vector) -> Bool { (a - b).length() <= 1e-3 + 1e-5 * b.length() }

test "each part feels the water that's at its own place, at its own speed through that water" (
  plan: Plan,
  beach: Beach,
  place: (i8, i8),
  velocity: (i8, i8),
  turning: (i8, i8),
  sliding: (i8, i8),
) {
  var design = plan.design()
  design.attach(:iron, :deck(3))
  craft = Craft(design)
  sea = beach.surf().at(3.0)
  x = sea.waves[0].crest + 1.0 + F64(place.0) / 32.0
  motion = Motion {
    position: Vector { x, y: sea.surface(x).height + F64(place.1) / 200.0 },
    velocity: Vector { x: F64(velocity.0), y: F64(velocity.1) } / 25.0,
    pitch: F64(turning.0) / 40.0,
    spin: F64(turning.1) / 25.0,
    slide: F64(sliding.0) / 1000.0,
    slide_speed: F64(sliding.1) / 100.0,
  }

  (found, expected) = (motion.water_forces(craft, sea), forces_by_parts(craft, motion, sea))
  expect is_close(found.buoyancy, expected.buoyancy)
  expect is_close(found.lift, expected.lift) and is_close(found.drag, expected.drag)
}

test "a craft that's clear of the water gets nothing from it, however fast it goes" (
  plan: Plan,
  speed: i8,
  pitch: i8,
) {
  motion = Motion {
    position: Vector { y: 3.0 },
    velocity: Vector { x: F64(speed) },
    pitch: F64(pitch),
  }

  expect motion.water_forces(Craft(plan.design()), Beach.mangle.surf().at(2.4)) == Forces {}
}

test "at rest, buoyancy carries the whole weight and nothing skims" {
  var design = Design()
  design.attach(:jug, :belly(4))
  design.attach(:iron, :deck(4))
  craft = Craft(design)
  var motion = run(craft, Motion(craft), 12_000)
  forces = motion.step(craft, Sea.calm())
  expect forces.buoyancy.y.is_near(6.845 * 9.8, 0.5)
  expect forces.lift.length() < 0.1
}

test "when the nose is pushed into the water, the board slows and the iron slides forward" {
  craft = with_iron()
  motion = run(craft, Motion { ..Motion(craft), velocity: Vector { x: 3.0 }, pitch: -0.3 }, 300)
  expect motion.velocity.x < 2.0 and motion.slide > 0.05
}

test "a craft that sinks comes to rest on the sand" {
  var design = Design()
  design.attach(:brick, :deck(3))
  design.attach(:iron, :deck(4))
  craft = Craft(design)
  motion = run(craft, Motion(craft), 12_000)
  expect motion.position.y.is_near(-2.4, 0.1) and motion.velocity.length() < 0.01
}

fn trim_at(degrees: F64) -> Text { Pose { pitch: degrees.to_radians() }.trim() }

expect [0.4, 12.0, -3.0, 350.0].map(trim_at)
  == ["level", "12° nose up", "3° nose down", "10° nose down"]
