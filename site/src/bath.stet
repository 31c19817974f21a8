// The bath test, which shows how a craft lies in calm water before it's risked at sea. It looks for
// the pose in which the forces cancel, since some crafts would take minutes to drift there.
import ./craft { Craft, Slider }
import ./forces { Part, gravity, water_forces }
import ./motion { Pose, bump }
import ./sea { Water }
import ./vector { Vector }

// Neither a floating craft's middle nor its iron is ever this many meters from where it started.
const farthest = 2.0

// This many halvings find either of them to within a tenth of a micron.
const halvings = 25

// A board that sinks is shown resting here, since a bath is shallower than the sea.
const sunken_height = -0.25

pub type Flotation = floats | capsizes | sinks

pub data Bath { pose: Pose, flotation: Flotation }

pub fn Bath.new(craft: Craft) -> Bath {
  if craft.liters() < craft.kilograms() {
    return Bath { pose: Pose { middle: Vector { y: sunken_height } }, flotation: :sinks }
  }

  pose = afloat(craft, resting_pitch(craft))
  Bath { pose, flotation: if pose.pitch.cos() < 0.5 { :capsizes } else { :floats } }
}

pub fn Bath.summary(self) -> Text {
  match @flotation {
    :floats => "Floats {@pose.trim()}"
    :capsizes => "Topples over"
    :sinks => "Sinks"
  }
}

// From level, a craft turns the way that it's pushed until it's first pushed back.
fn resting_pitch(craft: Craft) -> F64 {
  degree = (1.0).to_radians()
  step = if torque_at(craft, 0.0) > 0.0 { degree } else { -degree }
  for count in 1..=360 {
    (from, to) = (F64(count - 1) * step, F64(count) * step)
    if torque_at(craft, to) * step <= 0.0 {
      return balance(min(from, to), max(from, to), pitch => torque_at(craft, pitch))
    }
  }

  panic("calm water keeps a craft turning")
}

fn torque_at(craft: Craft, pitch: F64) -> F64 { load(craft, afloat(craft, pitch)).torque }

// The pose in which a craft that's held at this pitch neither rises nor sinks.
fn afloat(craft: Craft, pitch: F64) -> Pose {
  height = balance(-farthest, farthest, y => load(craft, held(craft, y, pitch)).lift)
  held(craft, height, pitch)
}

// The pose of a craft that's held still, once its iron has stopped sliding.
fn held(craft: Craft, height: F64, pitch: F64) -> Pose {
  pose = Pose { middle: Vector { y: height }, pitch }
  slider = craft.slider else return pose
  heading = Vector.at_angle(pitch)
  slide = balance(-farthest, farthest, it => {
    along_rail = load_on(slider.iron, it, height, heading).lift * heading.y
    along_rail - slider.stiffness * it + bump(slider, it)
  })

  Pose { ..pose, slide }
}

// Buoyancy less weight, and how that turns the craft about the middle of the board.
data Load { lift: F64 = 0.0, torque: F64 = 0.0 }
Load is vector

fn load(craft: Craft, pose: Pose) -> Load {
  heading = Vector.at_angle(pose.pitch)
  var total = Load {}
  for part in craft.hull { total += load_on(part, 0.0, pose.middle.y, heading) }
  if craft.slider is some(slider) {
    total += load_on(slider.iron, pose.slide, pose.middle.y, heading)
  }

  total
}

fn load_on(part: Part, slide: F64, height: F64, heading: Vector) -> Load {
  arm = (part.center + Vector { x: slide }).turned(heading)
  water =
    water_forces(part, part.heading.turned(heading), Vector {}, Water { depth: -height - arm.y })
  lift = water.buoyancy.y - part.kilograms * gravity
  Load { lift, torque: arm.x * lift }
}

// Where something comes to rest between two limits, if a positive push moves it toward `high`.
fn balance(low: F64, high: F64, push: fn(F64) -> F64) -> F64 {
  var below = low, above = high
  for _ in 0..halvings {
    middle = (below + above) / 2.0
    if push(middle) > 0.0 { below = middle } else { above = middle }
  }

  (below + above) / 2.0
}
