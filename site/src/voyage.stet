// A whole outing, worked out in advance from the launch until the set has passed. The page only
// ever plays it back.
import ./craft { Craft }
import ./forces { Forces }
import ./motion { Motion, Pose, steps_a_second }
import ./ride { Face, Ride, Sighting, best_ride, keeps_pace, sightings_a_second }
import ./sea { Sea, Surf }

const steps_a_frame = steps_a_second / sightings_a_second
const most_frames = 45 * sightings_a_second

// The replay goes on for this many frames after the ride, or after the craft is stranded.
const aftermath = 3 * sightings_a_second

// A wave that's lower than this has no face left to ride.
const lowest_wave = 0.05

// `forces` is the average since the frame before. `slope` is the angle of the surface under the
// board, in radians like its pitch, and `water_speed` is the board's speed through the water.
pub data Frame { pose: Pose, forces: Forces, slope: F64, water_speed: F64, sighting: Sighting }

pub type Voyage { pub readonly frames: List<Frame>, pub readonly ride: Ride? }
  claim @frames.size > 0
  // The ride that's scored is one that the replay shows, from its first frame to its last.
  claim if @ride is some(ride) {
    0 <= ride.first < ride.last < @frames.size
      and ride.last - ride.first >= 60
      and ride.centimeters == @frames[ride.last].sighting.x - @frames[ride.first].sighting.x
      and every i in ride.first..=ride.last { keeps_pace(@frames[i].sighting, ride.wave) }
  }

pub fn Voyage.new(craft: Craft, surf: Surf) -> Voyage {
  // Each frame is judged against the sea as it is at that frame's own time.
  claim every i, frame in result.frames { is_true_to(frame, craft, surf.at(F64(i) / 60.0)) }

  // Cutting the replay short hides no ride, and the longest that it shows is the one that's scored.
  claim every wave: Int {
    every first in 0..result.frames.size {
      every last in first + 60..result.frames.size {
        if every i in first..=last { keeps_pace(result.frames[i].sighting, wave) } {
          result.ride is some(ride)
            and ride.centimeters >= result.frames[last].sighting.x - result.frames[first].sighting.x
        }
      }
    }
  }

  var frames = drift(craft, surf)
  ride = best_ride(frames.map(frame => frame.sighting))

  // Nothing better happens after the best ride, so the replay doesn't wait for the rest of the set.
  if ride is some(best) { frames.truncate(min(frames.size, best.last + aftermath)) }
  Voyage { frames, ride }
}

// Leaves the craft in the sea until the last wave has passed, or it's plainly finished.
fn drift(craft: Craft, surf: Surf) -> List<Frame> {
  claim result.size > 0
  claim every i, frame in result { is_true_to(frame, craft, surf.at(F64(i) / 60.0)) }

  var motion = Motion(craft)
  first_forces = motion.water_forces(craft, surf.at(0.0))
  var frames: List<Frame> = [observe(craft, motion, surf.at(0.0), first_forces)]
  var frames_stranded = 0
  while frames.size < most_frames and frames_stranded < aftermath {
    forces = advance(edit motion, craft, surf, frames.size - 1)
    sea = surf.at(seconds_at(frames.size))
    frame = observe(craft, motion, sea, forces)
    frames_stranded = if frame.is_stranded(sea) { frames_stranded + 1 } else { 0 }
    frames.push(frame)
    if sea.waves.all(wave => wave.crest > motion.position.x + 4.0) { break }
  }

  frames
}

fn Frame.is_stranded(self, sea: Sea) -> Bool {
  not @sighting.is_upright or @is_sunk() or @is_ashore(sea.shore)
}

pub fn Frame.degrees_above_slope(self) -> F64 { (@pose.pitch - @slope).to_degrees() }

pub fn Frame.is_sunk(self) -> Bool { @pose.middle.y < -0.7 }

pub fn Frame.is_ashore(self, shore: F64) -> Bool { @pose.middle.x > shore - 4.0 }

pub fn seconds_at(frame: Int) -> F64 { F64(frame) / F64(sightings_a_second) }

pub fn Voyage.seconds(self) -> F64 { seconds_at(@frames.size - 1) }

pub fn Voyage.centimeters(self) -> Int { @ride?.centimeters else 0 }

// Moves on from one frame to the next, and returns the water's average forces in between.
fn advance(edit motion: Motion, craft: Craft, surf: Surf, frame: Int) -> Forces {
  var total = Forces {}
  for step in 0..steps_a_frame {
    total += motion.step(craft, surf.at(F64(frame * steps_a_frame + step) / F64(steps_a_second)))
  }

  total / F64(steps_a_frame)
}

// Whether the judge was told what the frame's picture shows.
spec fn is_true_to(frame: Frame, craft: Craft, sea: Sea) -> Bool {
  (pose, sighting) = (frame.pose, frame.sighting)
  nose = pose.place(craft.nose_tip)
  is_reading(sighting.x, pose.middle.x)
    and is_reading(sighting.nose_depth, sea.surface(nose.x).height - nose.y)
    and sighting.is_upright == (pose.pitch.cos() > 0.5)
    and if sighting.face is some(face) { is_real(face, sea) }
}

fn observe(craft: Craft, motion: Motion, sea: Sea, forces: Forces) -> Frame {
  claim is_true_to(result, craft, sea)
  claim is_reading(result.sighting.speed, motion.velocity.x)

  pose = motion.pose(craft)
  water = sea.water(pose.middle)
  sighting = Sighting {
    x: centimeters(pose.middle.x),
    speed: centimeters(motion.velocity.x),
    nose_depth: centimeters(sea.water(pose.place(craft.nose_tip)).depth),
    is_upright: pose.pitch.cos() > 0.5,
    face: nearest_face(sea, pose.middle.x),
  }

  water_speed = (motion.velocity - water.velocity).length()
  Frame { pose, forces, slope: water.slope.atan(), water_speed, sighting }
}

// Whether this is a length in meters, to the nearest centimeter.
spec fn is_reading(reading: Int, meters: F64) -> Bool {
  (meters * 100.0).round().to_int() == reading
}

// Whether this is the face of a wave that's in the sea and still standing, under its own number.
spec fn is_real(face: Face, sea: Sea) -> Bool {
  wave = sea.waves.get(face.wave) else return false
  not (wave.height < 0.05)
    and is_reading(face.crest, wave.crest)
    and is_reading(face.foot, wave.crest + sea.face_length)
    and is_reading(face.speed, sea.speed)
}

fn nearest_face(sea: Sea, x: F64) -> Face? {
  claim if result is some(face) { is_real(face, sea) }

  // The wave that's nearest is never overlooked while it stands.
  claim every i, wave in sea.waves {
    is_nearest = every j, other in sea.waves {
      i == j or (wave.crest - x).abs() < (other.crest - x).abs()
    }

    if is_nearest and wave.height >= 0.05 { result?.wave == i }
  }

  wave = try List.filled_by(sea.waves.size, i => i).min_by(i => (sea.waves[i].crest - x).abs())
  if sea.waves[wave].height < lowest_wave { return none }
  crest = sea.waves[wave].crest
  Face {
    wave,
    crest: centimeters(crest),
    foot: centimeters(crest + sea.face_length),
    speed: centimeters(sea.speed),
  }
}

fn centimeters(meters: F64) -> Int {
  claim if meters.abs() <= 1e6 { (F64(result) / 100.0 - meters).abs() <= 0.00501 }

  (meters * 100.0).round().to_int() else panic("the craft's motion has blown up")
}
