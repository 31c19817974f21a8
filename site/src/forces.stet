// What the water does to one part of the craft. Forces are in newtons.
import ./sea { Water }
import ./vector { Vector }

pub const gravity = 9.8

// A liter of water has a mass of one kilogram, so a cubic meter has this many.
const water_density = 1000.0

// A flat surface is pressed in proportion to its angle to the flow, and most when it's broadside.
const skimming_pressure = 1.3
const broadside_pressure = 1.1

// A surface that bobs loses energy to the ripples that it makes, however slowly it moves.
const ripple_pressure = 0.2

// A rigid piece, described in the board's own frame, where x runs to the nose and y out of the
// deck.
pub data Part {
  center: Vector,
  // The way that its length runs. A scoop's mouth faces the opposite way.
  heading: Vector = Vector { x: 1.0 },
  length: F64,
  height: F64,
  kilograms: F64,
  liters: F64,
  // These four are areas in square meters. A flat surface skims, and the rest only resist the flow:
  // along the part, across it, or into its mouth. They already allow for how streamlined it is.
  flat_area: F64 = 0.0,
  end_area: F64 = 0.0,
  side_area: F64 = 0.0,
  mouth_area: F64 = 0.0,
}

pub data Forces { buoyancy: Vector = Vector {}, lift: Vector = Vector {}, drag: Vector = Vector {} }
pub Forces is vector

pub fn Forces.total(self) -> Vector { @buoyancy + @lift + @drag }

// Rounding can only be bounded for numbers of a known size. These limits are far beyond anything in
// the basket or at a beach.
pub spec fn is_ordinary(part: Part, heading: Vector, slope: F64) -> Bool {
  0.001 <= part.length <= 5.0
    and 0.001 <= part.height <= 5.0
    and 0.0 <= part.liters <= 100.0
    and heading.x.abs() <= 1.01
    and heading.y.abs() <= 1.01
    and slope.abs() <= 10.0
}

// How far a part reaches above and below its center, measured from a surface of this slope.
pub fn reach(part: Part, heading: Vector, slope: F64) -> F64 {
  claim if is_ordinary(part, heading, slope) { is_part_sized(result) }

  // One that lies along the surface reaches half its height, and one on end half its length.
  claim if is_ordinary(part, heading, slope) and heading.y == slope * heading.x {
    (result - part.height / 2.0).abs() <= 1e-12
  }

  claim if is_ordinary(part, heading, slope) and heading.x == 0.0 and heading.y.abs() == 1.0 {
    (result - part.length / 2.0).abs() <= 1e-12
  }

  tilt = (heading.y - slope * heading.x).abs()
  (tilt * part.length + (1.0 - min(tilt, 1.0)) * part.height) / 2.0
}

spec fn is_part_sized(reach: F64) -> Bool { 1e-4 <= reach <= 100.0 }

// The share of a part that's under water, given the depth of its center.
pub fn wet_share(depth: F64, reach: F64) -> F64 {
  claim if depth <= -reach { result == 0.0 }
  claim if depth > -reach and depth >= reach { result == 1.0 }

  // The share is between none and all but for rounding, and in between it's in proportion to depth.
  claim if is_part_sized(reach) and depth.abs() <= 1e6 { 0.0 <= result <= 1.0 + 1e-12 }
  claim if is_part_sized(reach) and -reach < depth < reach {
    (result - (0.5 + 0.5 * depth / reach)).abs() <= 1e-12
  }

  if depth <= -reach { return 0.0 }
  if depth >= reach { return 1.0 }
  proof { cases depth + reach >= 0.0 }
  (depth + reach) / (2.0 * reach)
}

// The water's forces on a part that now points along `heading` and moves at `velocity`.
pub fn water_forces(part: Part, heading: Vector, velocity: Vector, water: Water) -> Forces {
  // A part that's clear of the water gets nothing from it.
  claim if water.depth <= -reach(part, heading, water.slope) { result == Forces {} }

  // It's held up by the weight of the water that its wet share pushes aside, and never by more than
  // all of it could. On a slope, that leans downhill.
  claim if is_ordinary(part, heading, water.slope) and water.depth.abs() <= 1e6 {
    weight = part.liters * wet_share(water.depth, reach(part, heading, water.slope)) * 9.8
    (result.buoyancy.y * (1.0 + water.slope * water.slope) - weight).abs() <= 1e-6
      and (result.buoyancy.x + water.slope * result.buoyancy.y).abs() <= 1e-6
  }

  claim if is_ordinary(part, heading, water.slope) and water.depth.abs() <= 1e6 {
    0.0 <= result.buoyancy.y <= part.liters * 9.8 + 1e-6
  }

  // A part that's carried along with the water doesn't skim, however fast the two are going.
  claim if water.velocity - velocity == Vector {} { result.lift == Vector {} }

  wet = wet_share(water.depth, reach(part, heading, water.slope))
  if wet == 0.0 { return Forces {} }

  proof share_is_within_whole(part.liters, wet, buoyancy(part.liters * wet, water.slope).y)
  flow = water.velocity - velocity
  Forces {
    ..flow_forces(part, heading, flow, wet),
    buoyancy: buoyancy(part.liters * wet, water.slope),
  }
}

proof fn share_is_within_whole(liters: F64, share: F64, newtons: F64) {
  claim if 0.0 <= liters <= 100.0 and 0.0 <= share <= 1.0 + 1e-12 {
    0.0 <= liters * share <= 101.0
      and if 0.0 <= newtons <= liters * share * 9.8 + 1e-7 { newtons <= liters * 9.8 + 1e-6 }
  }
}

// Pushing a part further under never leaves less of it wet.
pub proof fn deeper_is_wetter(depth: F64, deeper: F64, reach: F64) {
  claim if is_part_sized(reach) and -1e6 <= depth <= deeper <= 1e6 {
    wet_share(depth, reach) <= wet_share(deeper, reach) + 1e-9
  }
}

// Moving through still water is just the same as moving that much faster than a current.
pub proof fn only_speed_through_water_matters(
  part: Part,
  heading: Vector,
  velocity: Vector,
  water: Water,
  other_velocity: Vector,
  other_current: Vector,
) {
  claim if identical(water.velocity - velocity, other_current - other_velocity) {
    identical(
      water_forces(part, heading, velocity, water),
      water_forces(part, heading, other_velocity, Water { ..water, velocity: other_current }),
    )
  }
}

// Water pushes at right angles to its surface, so on a wave's face it pushes toward the shore too.
fn buoyancy(wet_liters: F64, slope: F64) -> Vector {
  claim if 0.0 <= wet_liters <= 101.0 and slope.abs() <= 10.0 {
    (result.y * (1.0 + slope * slope) - wet_liters * 9.8).abs() <= 1e-7
      and (result.x + slope * result.y).abs() <= 1e-7
      and 0.0 <= result.y <= wet_liters * 9.8 + 1e-7
  }

  Vector { x: -slope, y: 1.0 } * (wet_liters * gravity / (1.0 + slope * slope))
}

// `flow` is the water's velocity as the part feels it. Drag is the force along the flow, and lift
// is the force across it. Nothing here knows how fast the part is moving over the sand.
fn flow_forces(part: Part, heading: Vector, flow: Vector, wet: F64) -> Forces {
  claim if flow == Vector {} { result == Forces {} }

  speed_squared = flow.dot(flow)
  if speed_squared == 0.0 { return Forces {} }

  along = flow.dot(heading)
  across = flow.dot(heading.normal())
  end_area = if along > 0.0 { part.end_area + part.mouth_area } else { part.end_area }
  pressure = ripple_pressure + skimming_pressure * along.abs() + broadside_pressure * across.abs()
  push = Vector {
    x: end_area * along.abs() * along,
    y: (part.flat_area * pressure + part.side_area * across.abs()) * across,
  }

  force = push.turned(heading) * (wet * water_density / 2.0)
  drag = flow * (force.dot(flow) / speed_squared)
  Forces { lift: force - drag, drag }
}
