const level = Vector { x: 1.0 }
const bottle = Part { center: Vector {}, length: 0.3, height: 0.1, kilograms: 0.1, liters: 2.0 }
const tray = Part { ..bottle, height: 0.02, liters: 0.0, flat_area: 0.1 }
const scoop = Part { ..bottle, end_area: 0.002, mouth_area: 0.02 }

const deep = Water { depth: 1.0 }

fn is_near(a: Vector, b: Vector) -> Bool { (a - b).length() < 1e-6 }

fn buoyancy_at(depth: F64) -> F64 {
  water_forces(bottle, level, Vector {}, Water { depth }).buoyancy.y
}

test "a bottle holds up the weight of the water that it pushes aside" {
  expect buoyancy_at(-0.05) == 0.0
  expect buoyancy_at(-0.025).is_near(4.9, 1e-9)
  expect buoyancy_at(0.0).is_near(9.8, 1e-9)
  expect buoyancy_at(0.05).is_near(19.6, 1e-9)
  expect buoyancy_at(2.0).is_near(19.6, 1e-9)
}

test "a bottle on end is wet by its length, and not by its height" {
  upright = water_forces(bottle, Vector { y: 1.0 }, Vector {}, Water { depth: -0.075 })
  expect upright.buoyancy.y.is_near(4.9, 1e-9)
}

test "however a bottle lies, it's dry while its corners are, and half wet at its middle" (
  degrees: i16,
  steepness: i8,
) {
  heading = Vector.at_angle(F64(degrees).to_radians())
  slope = F64(steepness) / 100.0
  corners =
    [Vector { x: 0.15, y: 0.05 }, Vector { x: 0.15, y: -0.05 }].map(it => it.turned(heading))
  clearance =
    max((corners[0].y - slope * corners[0].x).abs(), (corners[1].y - slope * corners[1].x).abs())
  newtons = [-clearance - 1e-9, -0.6 * clearance, 0.0, clearance].map(depth => {
    water_forces(bottle, heading, Vector {}, Water { depth, slope }).buoyancy.y
      * (1.0 + slope * slope)
  })

  expect newtons[0] == 0.0 and newtons[2].is_near(9.8, 1e-9) and newtons[3].is_near(19.6, 1e-6)
  expect newtons[1] <= 0.2 * 19.6 + 1e-6
}

test "a bottle that's tipped, or level on a slope, reaches by both its length and its height" {
  expect reach(bottle, Vector { x: 0.8, y: -0.6 }, 0.0).is_near((0.6 * 0.3 + 0.4 * 0.1) / 2.0, 1e-9)
  expect reach(bottle, level, -0.5).is_near((0.5 * 0.3 + 0.5 * 0.1) / 2.0, 1e-9)
}

test "on a wave's face, buoyancy leans toward the shore" {
  forces = water_forces(bottle, level, Vector {}, Water { depth: 1.0, slope: -0.5 })
  expect is_near(forces.buoyancy, Vector { x: 7.84, y: 15.68 })
}

test "a tray that's tipped up lifts, and nearly four times as hard at twice the speed" {
  // At 2 m/s, the flow is 1.6 m/s along this tray and 1.2 m/s across it. The force at right angles
  // to the tray is 500 * 0.1 * (0.2 + 1.3 * 1.6 + 1.1 * 1.2) * 1.2 = 216. At 4 m/s it is 840.
  heading = Vector { x: 0.8, y: 0.6 }
  slow = water_forces(tray, heading, Vector { x: 2.0 }, deep)
  expect is_near(slow.lift, Vector { y: 172.8 }) and is_near(slow.drag, Vector { x: -129.6 })
  expect is_near(water_forces(tray, heading, Vector { x: 4.0 }, deep).lift, Vector { y: 672.0 })
}

test "a tray that's tipped up lifts harder the faster it goes" (degrees: u8, speed: u8, gain: u8) {
  heading = Vector.at_angle(F64(1 + degrees % 60).to_radians())
  lifts = [F64(speed), F64(speed) + F64(gain) + 1.0].map(
    it => water_forces(tray, heading, Vector { x: it / 32.0 }, deep).lift.y
  )
  expect 0.0 <= lifts[0] < lifts[1]
}

test "a tray that's half under gets half the lift and half the drag" {
  half = water_forces(tray, Vector { x: 0.8, y: 0.6 }, Vector { x: 2.0 }, Water { depth: 0.0 })
  expect is_near(half.lift, Vector { y: 86.4 }) and is_near(half.drag, Vector { x: -64.8 })
}

test "a tray that's tipped down dives" {
  expect water_forces(tray, Vector.at_angle(-0.1), Vector { x: 2.0 }, deep).lift.y < 0.0
}

test "only the speed through the water matters" (x: i8, y: i8, current: i8, degrees: u8) {
  heading = Vector.at_angle(F64(degrees).to_radians())
  velocity = Vector { x: F64(x), y: F64(y) } / 16.0
  drift = Vector { x: F64(current) / 16.0 }
  part = each(tray, scoop)
  still = water_forces(part, heading, velocity, deep)
  expect water_forces(part, heading, velocity + drift, Water { ..deep, velocity: drift }) == still

  // The water never adds to that speed, and lift does no work.
  expect still.drag.dot(velocity) <= 1e-6 and still.lift.dot(velocity).abs() <= 1e-6
}

test "a scoop takes a hard push from behind, and slips through water from ahead" {
  expect is_near(water_forces(scoop, level, Vector { x: -1.0 }, deep).drag, Vector { x: 11.0 })
  expect is_near(water_forces(scoop, level, Vector { x: 1.0 }, deep).drag, Vector { x: -1.0 })
}
