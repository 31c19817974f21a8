// Says how a voyage ended.
import ./bath { Flotation }
import ./beaches { Beach }
import ./goals { meters_for }
import ./ride { Ride, Sighting, sightings_a_second }
import ./voyage { Frame, Voyage }

// A board whose nose is this many degrees above the slope of the water is sitting on its tail.
const tail_heavy_degrees = 3.0

// A ride that ends fewer centimeters than this from the foot of the face has outrun the wave.
const near_foot_centimeters = 10

pub table Verdict | headline: Str {
  sank            | "It sank"
  toppled         | "It toppled over"
  buried          | "It buried its nose"
  flipped         | "It flipped"
  tail_heavy      | "It never tipped forward enough"
  draggy          | "The waves rolled under it"
  outran          | "It shot out ahead of the wave"
  dropped         | "The wave left it behind"
  late            | "It reached the beach, but started late"
  ashore          | "It rode all the way in"
}

table Mishap | verdict: Verdict {
  capsize    | :flipped
  dive       | :buried
}

fn Mishap.is_seen_in(self, sighting: Sighting) -> Bool {
  match self {
    :capsize => not sighting.is_upright
    :dive => sighting.is_nose_buried()
  }
}

// Whether a frame shows the capsize or the dive that a verdict blames.
spec fn shows(frame: Frame, blamed: Verdict) -> Bool {
  if blamed == :buried { frame.sighting.nose_depth > 12 } else { not frame.sighting.is_upright }
}

// Whether it's shown on a wave's face, or for half a second on end.
spec fn could_cost_a_ride(blamed: Verdict, frames: [Frame]) -> Bool {
  any last in 0..frames.size { is_costly_by(last, blamed, frames) }
}

spec fn is_costly_by(last: Int, blamed: Verdict, frames: [Frame]) -> Bool {
  seen = frames[last].sighting
  is_on_face = seen.face is some(face) and face.crest <= seen.x <= face.foot
  (is_on_face and shows(frames[last], blamed))
    or (last >= 29 and every i in last - 29..=last { shows(frames[i], blamed) })
}

pub fn verdict(voyage: Voyage, flotation: Flotation, beach: Beach) -> Verdict {
  spec is_mishap = result is :toppled | :flipped | :buried
  claim if is_mishap {
    any frame in voyage.frames { shows(frame, result) }
  }

  // With no ride, a passing dip or tip is never blamed, and a real one is never overlooked.
  claim if is_mishap and voyage.ride is none { could_cost_a_ride(result, voyage.frames) }
  claim if result is :tail_heavy | :draggy {
    not could_cost_a_ride(:buried, voyage.frames) and not could_cost_a_ride(:flipped, voyage.frames)
  }

  // A ride that ends in the shallows started late just if it's shorter than the long ride.
  spec ends_ashore =
    voyage.ride is some(ride) and voyage.frames[ride.last].is_ashore(beach.surf().shore)
  spec is_short = voyage.centimeters() / 100 < meters_for(beach, :long_ride)
  claim (result == :late) == (ends_ashore and is_short)
  claim (result == :ashore) == (ends_ashore and not is_short)

  if voyage.ride is some(ride) { return how_ride_ended(voyage.frames, ride, beach) }
  match flotation {
    :sinks => :sank
    // The waves may hold up a board that would topple in calm water.
    :capsizes if start_of_costly(:capsize, voyage.frames) is not none => :toppled
    else => why_no_ride(voyage.frames)
  }
}

fn how_ride_ended(frames: [Frame], ride: Ride, beach: Beach) -> Verdict {
  last = frames[ride.last]
  if last.is_ashore(beach.surf().shore) {
    return if ride.centimeters < meters_for(beach, :long_ride) * 100 { :late } else { :ashore }
  }

  if mishap_at_ride_end(frames, ride) is some(mishap) { return mishap.verdict }
  face = last.sighting.face else panic("a ride has no face")
  if face.foot - last.sighting.x < near_foot_centimeters { :outran } else { :dropped }
}

// Any mishap in the second after a ride counts, however brief. A dive takes a moment, and the board
// may slow down or leave the face before its nose is under. The first is blamed, since a dive often
// ends in a flip, and a frame that shows both is a capsize.
fn mishap_at_ride_end(frames: [Frame], ride: Ride) -> Mishap? {
  for frame in frames[ride.last..min(frames.size, ride.last + sightings_a_second)] {
    for mishap in Mishap.all {
      if mishap.is_seen_in(frame.sighting) { return mishap }
    }
  }

  none
}

fn why_no_ride(frames: [Frame]) -> Verdict {
  if mishap_with_no_ride(frames) is some(mishap) { return mishap.verdict }
  fastest = frames.max_by(frame => frame.sighting.speed) else panic("a voyage has no frames")
  if fastest.degrees_above_slope() > tail_heavy_degrees { :tail_heavy } else { :draggy }
}

// With no ride, only a mishap that could have cost one counts. The one that began first is blamed,
// and a tie goes to the capsize.
fn mishap_with_no_ride(frames: [Frame]) -> Mishap? {
  match (start_of_costly(:dive, frames), start_of_costly(:capsize, frames)) {
    (some(dive), some(capsize)) => if dive < capsize { :dive } else { :capsize }
    (some(_), none) => :dive
    (none, some(_)) => :capsize
    (none, none) => none
  }
}

// The frame that begins the first such mishap to last half a second, or to meet a wave's face.
fn start_of_costly(mishap: Mishap, frames: [Frame]) -> Int? {
  claim (result is not none) == could_cost_a_ride(mishap.verdict, frames)

  var start = 0
  for at, frame in frames {
    invariant 0 <= start <= at and every i in start..at { shows(frames[i], mishap.verdict) }

    if not mishap.is_seen_in(frame.sighting) {
      start = at + 1
    } else if at + 1 - start >= sightings_a_second / 2 or frame.sighting.is_on_face() {
      return start
    }
  }

  none
}
