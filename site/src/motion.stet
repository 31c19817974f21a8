// Moves a craft through the sea, a small step at a time.
import ./craft { Craft, Slider }
import ./forces { Forces, Part, gravity, reach, water_forces }
import ./sea { Sea }
import ./vector { Vector }

// A light board is pressed hard by the water, so a longer step would make it shake.
pub const steps_a_second = 600
const step_seconds = 1.0 / F64(steps_a_second)

// The iron's friction is in newtons for each meter a second.
const rail_friction = 6.0

// These are for each kilogram of a part that's pressed into the sand.
const sand_stiffness = 900.0
const sand_friction = 25.0

// `position` and `velocity` are those of the hull's center of mass. `pitch` is in radians, and is
// positive with the nose up. `slide` is how far the iron is ahead of where it rests.
pub data Motion {
  position: Vector,
  velocity: Vector = Vector {},
  pitch: F64 = 0.0,
  spin: F64 = 0.0,
  slide: F64 = 0.0,
  slide_speed: F64 = 0.0,
}

// Where the middle of the board is, which is all that it takes to draw it.
pub data Pose { middle: Vector = Vector {}, pitch: F64 = 0.0, slide: F64 = 0.0 }
pub Pose is vector

pub fn Pose.place(self, point: Vector) -> Vector { @middle + point.turned(Vector.at_angle(@pitch)) }

// The pitch, from -180 to 180 however many times the board has turned over.
pub fn Pose.degrees(self) -> F64 { (@pitch.to_degrees() + 180.0).floor_mod(360.0) - 180.0 }

pub fn Pose.trim(self) -> Text {
  degrees = @degrees().round().to_int_clamped(-180, 180)
  if degrees == 0 { return "level" }
  if degrees > 0 { "{degrees}° nose up" } else { "{-degrees}° nose down" }
}

// Everything outside the craft that pushes on it. `water` is the water's share of that.
data Load { water: Forces = Forces {}, force: Vector = Vector {}, torque: F64 = 0.0 }
Load is vector

// The craft as it's laid on the water, level and still.
pub fn Motion.new(craft: Craft) -> Motion { Motion { position: craft.hull_center } }

pub fn Motion.pose(self, craft: Craft) -> Pose {
  middle = @position - craft.hull_center.turned(Vector.at_angle(@pitch))
  Pose { middle, pitch: @pitch, slide: @slide }
}

// Takes one step, and returns what the water did to the whole craft during it.
pub fn Motion.step(edit self, craft: Craft, sea: Sea) -> Forces {
  heading = Vector.at_angle(@pitch)
  var load = Load {}
  for part in craft.hull {
    load += @load_on(part, part.center - craft.hull_center, 0.0, heading, sea)
  }

  if craft.slider is some(slider) { load += @step_iron(craft, slider, load, heading, sea) }

  @velocity += load.force * (step_seconds / craft.hull_kilograms)
  @spin += load.torque * (step_seconds / craft.hull_inertia)
  @position += @velocity * step_seconds
  @pitch += @spin * step_seconds
  load.water
}

// What the water is doing to the craft at this instant.
pub fn Motion.water_forces(self, craft: Craft, sea: Sea) -> Forces {
  var trial = copy self
  trial.step(craft, sea)
}

// `offset` is from the hull's center in the board's frame, and `creep` is the part's speed along
// the board.
fn Motion.load_on(self, part: Part, offset: Vector, creep: F64, heading: Vector, sea: Sea) -> Load {
  arm = offset.turned(heading)
  point = @position + arm
  velocity = @velocity + arm.normal() * @spin + heading * creep
  part_heading = part.heading.turned(heading)
  water = water_forces(part, part_heading, velocity, sea.water(point))

  var force = water.total() - Vector { y: part.kilograms * gravity }
  sunk = sea.bed(point.x) - (point.y - reach(part, part_heading, 0.0))
  if sunk > 0.0 {
    force += (Vector { y: sunk * sand_stiffness } - velocity * sand_friction) * part.kilograms
  }

  Load { water, force, torque: arm.cross(force) }
}

// Moves the iron along its rail, and returns what it passes on to the hull.
fn Motion.step_iron(
  edit self,
  craft: Craft,
  slider: Slider,
  hull: Load,
  heading: Vector,
  sea: Sea,
) -> Load {
  offset = slider.iron.center + Vector { x: @slide } - craft.hull_center
  own = @load_on(slider.iron, offset, @slide_speed, heading, sea)
  mass = slider.iron.kilograms
  up = heading.normal()
  pull = -slider.stiffness * @slide - rail_friction * @slide_speed + bump(slider, @slide)

  // The rail presses just hard enough to give the iron the same upward acceleration as the deck
  // that's under it.
  torque = hull.torque + offset.y * pull
  deck_rise = hull.force.dot(up) / craft.hull_kilograms
    + offset.x * torque / craft.hull_inertia
    + @spin * (2.0 * @slide_speed - @spin * offset.y)
  give = 1.0 / mass + 1.0 / craft.hull_kilograms + offset.x * offset.x / craft.hull_inertia
  press = (deck_rise - own.force.dot(up) / mass) / give

  deck_surge = (hull.force.dot(heading) - pull) / craft.hull_kilograms
    - offset.y * (torque - offset.x * press) / craft.hull_inertia
    - @spin * @spin * offset.x
  @slide_speed += ((own.force.dot(heading) + pull) / mass - deck_surge) * step_seconds
  @slide += @slide_speed * step_seconds

  reaction = Vector { x: -pull, y: -press }
  Load { water: own.water, force: reaction.turned(heading), torque: offset.cross(reaction) }
}

// Each end of the rail has a rubber bumper.
pub fn bump(slider: Slider, slide: F64) -> F64 {
  (slide.clamp(slider.back_stop, slider.front_stop) - slide) * 20_000.0
}
