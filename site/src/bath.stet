// The bath test, which shows how a craft lies in calm water before it's risked at sea.
import ./craft { Craft }
import ./motion { Motion, Pose, steps_a_second }
import ./sea { Sea }
import ./vector { Vector }

const settling_seconds = 4

// Stilling the craft a little at each step settles it sooner, and in the same place.
const stilling = 0.997

pub type Flotation = floats | capsizes | sinks

pub data Bath { pose: Pose, flotation: Flotation }

pub fn Bath.new(craft: Craft) -> Bath {
  calm = Sea.calm()
  var motion = Motion(craft)
  for _ in 0..settling_seconds * steps_a_second {
    _ = motion.step(craft, calm)
    motion.velocity *= stilling
    motion.spin *= stilling
  }

  flotation: Flotation = if craft.liters() < craft.kilograms() {
    :sinks
  } else if motion.pitch.cos() < 0.5 {
    :capsizes
  } else {
    :floats
  }

  pose = motion.pose(craft)
  Bath { pose: Pose { ..pose, middle: Vector { y: pose.middle.y } }, flotation }
}

pub fn Bath.summary(self) -> Text {
  match @flotation {
    :floats => "Floats {@pose.trim()}"
    :capsizes => "Topples over"
    :sinks => "Sinks"
  }
}
