// One launch of one design at one beach, with all that the replay needs to know about it.
import ./bath { Bath }
import ./beaches { Beach }
import ./craft { Craft }
import ./design { Design }
import ./goals { meters_for }
import ./motion { Pose }
import ./ride { sightings_a_second, standing }
import ./sea { Sea, Surf }
import ./verdict { Verdict, verdict }
import ./voyage { Frame, Voyage }

pub data Outing {
  beach: Beach,
  design: Design,
  craft: Craft,
  surf: Surf,
  voyage: Voyage,
  verdict: Verdict,
}

pub fn Outing.new(beach: Beach, design: Design) -> Outing {
  // What's judged is this design's own craft, in this beach's own waves.
  claim result.beach == beach and identical(result.design, design)
  claim identical((result.craft, result.surf), (Craft(design), beach.surf()))
  claim last Voyage.new(launched, waves) returned ridden
    and identical((launched, waves, ridden), (result.craft, result.surf, result.voyage))

  // Nobody is sent away from a long ride that's still to be won.
  claim if result.verdict == :ashore {
    result.voyage.centimeters() / 100 >= meters_for(beach, :long_ride)
  }

  (craft, surf) = (Craft(design), beach.surf())
  voyage = Voyage(craft, surf)
  Outing {
    beach,
    design,
    verdict: verdict(voyage, Bath(craft).flotation, beach),
    craft,
    surf,
    voyage,
  }
}

pub fn Outing.last_frame(self) -> Int { @voyage.frames.size - 1 }

// The frame by which it's plain how the voyage has turned out.
pub fn Outing.settling_frame(self) -> Int {
  ride = @voyage.ride else return @last_frame()
  min(ride.last + sightings_a_second / 2, @last_frame())
}

// The frame with this number, or else the first or the last.
pub fn Outing.frame(self, number: Int) -> Frame { @voyage.frames[number.clamp(0, @last_frame())] }

// A playhead counts frames, and may be between two.
pub fn frame_number(playhead: F64) -> Int { playhead.to_int_clamped() }

pub fn Outing.sea(self, playhead: F64) -> Sea { @surf.at(playhead / F64(sightings_a_second)) }

pub fn Outing.pose(self, playhead: F64) -> Pose {
  number = frame_number(playhead)
  (from, to) = (@frame(number).pose, @frame(number + 1).pose)
  from + (to - from) * (playhead - F64(number))
}

// How much of the ride has been covered by this frame.
pub fn Outing.centimeters_by(self, number: Int) -> Int {
  // Nothing is added before the wave is caught, or after it's lost.
  claim match @voyage.ride {
    none => result == 0
    some(ride) if number <= ride.first => result == 0
    some(ride) if number >= ride.last => result == ride.centimeters
    some(ride) =>
      result == @voyage.frames[number].sighting.x - @voyage.frames[ride.first].sighting.x
  }

  ride = @voyage.ride else return 0
  @frame(number.clamp(ride.first, ride.last)).sighting.x - @frame(ride.first).sighting.x
}

pub fn Outing.is_riding(self, number: Int) -> Bool {
  @voyage.ride is some(ride) and ride.first <= number <= ride.last
}

// The board's speed toward the shore, as a percentage of the waves'.
pub fn Outing.pace(self, number: Int) -> Int {
  (F64(@frame(number).sighting.speed) / @surf.speed).to_int_clamped()
}

// What's happening in this frame, in a few words.
pub fn Outing.commentary(self, number: Int) -> Text {
  frame = @frame(number)
  if frame.is_sunk() and not @is_riding(number) { return "Sinking" }
  match standing(frame.sighting) {
    :riding(wave) if @is_riding(number) => "Riding wave {wave + 1}!"
    :riding(wave) => "Wave {wave + 1} has hold of it"
    :capsized => "Capsized"
    :nose_buried => "Nose buried!"
    _ if @voyage.ride is some(ride) and number > ride.last => "The ride is over"
    :too_slow => "On the face, but too slow"
    _ if frame.sighting.face is some(face) and face.crest > frame.sighting.x => {
      "Wave {face.wave + 1} has rolled under"
    }
    :off_the_face => "Waiting for a wave"
  }
}
