import ./design { Design }

fn with_iron() -> Craft {
  var design = Design()
  design.attach(:iron, :deck(4))
  Craft(design)
}

fn run(craft: Craft, take motion: Motion, steps: Int) -> Motion {
  for _ in 0..steps { _ = motion.step(craft, Sea.calm()) }
  motion
}

fn balance_point(craft: Craft, motion: Motion) -> Vector {
  motion.pose(craft).place(craft.balance_point(motion.slide))
}

test "in the air, the craft falls like a stone, however it spins and the iron rattles" {
  craft = with_iron()
  start = Motion { position: Vector { y: 100.0 }, spin: 3.0, slide: 0.2 }
  places = [0, 300, 600].map(steps => balance_point(craft, run(craft, start, steps)))
  acceleration = (places[0] + places[2] - places[1] * 2.0) / 0.25
  expect acceleration.x.is_near(0.0, 0.02) and acceleration.y.is_near(-9.8, 0.02)
}

test "at rest, buoyancy carries the whole weight and nothing skims" {
  var design = Design()
  design.attach(:jug, :belly(4))
  design.attach(:iron, :deck(4))
  craft = Craft(design)
  var motion = run(craft, Motion(craft), 12_000)
  forces = motion.step(craft, Sea.calm())
  expect forces.buoyancy.y.is_near(6.845 * 9.8, 0.5)
  expect forces.lift.length() < 0.1
}

test "when the nose is pushed into the water, the board slows and the iron slides forward" {
  craft = with_iron()
  motion = run(craft, Motion { ..Motion(craft), velocity: Vector { x: 3.0 }, pitch: -0.3 }, 300)
  expect motion.velocity.x < 2.0 and motion.slide > 0.05
}

test "a craft that sinks comes to rest on the sand" {
  var design = Design()
  design.attach(:brick, :deck(3))
  design.attach(:iron, :deck(4))
  craft = Craft(design)
  motion = run(craft, Motion(craft), 12_000)
  expect motion.position.y.is_near(-2.4, 0.1) and motion.velocity.length() < 0.01
}

fn trim_at(degrees: F64) -> Text { Pose { pitch: degrees.to_radians() }.trim() }

expect [0.4, 12.0, -3.0, 350.0].map(trim_at)
  == ["level", "12° nose up", "3° nose down", "10° nose down"]
