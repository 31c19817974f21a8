import ./forces { Forces }
import ./motion { Pose }
import ./ride { Sighting }
import ./vector { Vector }

const sample = Frame {
  pose: Pose { pitch: -0.2 },
  forces: Forces {
    buoyancy: Vector { x: 5.0, y: 40.4 },
    lift: Vector { x: 9.0, y: 25.6 },
    drag: Vector { x: -18.0, y: 3.0 },
  },
  slope: -0.3,
  water_speed: 2.0,
  sighting: Sighting { x: 0, speed: 0, nose_depth: 0, is_upright: true, face: none },
}

test "each reading comes from its own force or angle" {
  readings = Trace.all.map(trace => trace.reading(sample))
  expect readings.join(", ") == "26 N, 40 N, 18 N backward, 11° nose down, 17° downhill"
}

test "water that overtakes the board is a push" {
  pushed = Frame { ..sample, forces: Forces { drag: Vector { x: 7.0 } }, slope: 0.1 }
  expect Trace.drag.reading(pushed) == "7 N forward" and Trace.slope.reading(pushed) == "6° uphill"
}

expect [200.0, 90.0, 10.0, -90.0].map(newtons => Gauge.lift.depth_of(newtons))
  == [0.0, 0.25, 0.75, 1.0]
