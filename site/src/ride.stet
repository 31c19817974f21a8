// Decides what counts as a ride. The judge works in whole centimeters, so that nothing it says
// depends on rounding.

// A board keeps pace with a wave while it has at least this share of the wave's speed.
pub const pace_percent = 80

// A nose that's deeper than this is buried.
const buried_depth = 12

// The judge looks this often, and a wave is caught once it has been held for a second.
pub const sightings_a_second = 60

// A wave's face runs from its crest forward to its foot.
pub data Face { wave: Int, crest: Int, foot: Int, speed: Int }

// The board at one instant, and the nearest wave's face, if that wave is still standing.
pub data Sighting { x: Int, speed: Int, nose_depth: Int, is_upright: Bool, face: Face? }

pub fn Sighting.is_on_face(self) -> Bool { @face is some(face) and face.crest <= @x <= face.foot }

pub fn Sighting.is_nose_buried(self) -> Bool { @nose_depth > buried_depth }

pub type Standing = riding(wave: Int) | off_the_face | capsized | nose_buried | too_slow

pub fn standing(sighting: Sighting) -> Standing {
  claim every wave: Int { (result == :riding(wave)) == keeps_pace(sighting, wave) }

  if not sighting.is_upright { return :capsized }
  if sighting.is_nose_buried() { return :nose_buried }
  face = sighting.face else return :off_the_face
  if not sighting.is_on_face() { return :off_the_face }
  if sighting.speed * 100 < face.speed * pace_percent { return :too_slow }
  :riding(face.wave)
}

// The rule, as the page words it.
pub spec fn keeps_pace(sighting: Sighting, wave: Int) -> Bool {
  face = sighting.face else return false
  face.wave == wave
    and face.crest <= sighting.x <= face.foot
    and 5 * sighting.speed >= 4 * face.speed
    and sighting.is_upright
    and sighting.nose_depth <= 12
}

// `first` and `last` are the numbers of sightings.
pub data Ride { wave: Int, first: Int, last: Int, centimeters: Int }

spec fn is_ride(sightings: [Sighting], wave: Int, first: Int, last: Int) -> Bool {
  0 <= first
    and first + 60 <= last
    and last < sightings.size
    and every i in first..=last { keeps_pace(sightings[i], wave) }
}

// The longest unbroken ride on one wave. Two rides are never added together.
pub fn best_ride(sightings: [Sighting]) -> Ride? {
  // Every instant of the ride keeps pace with the same wave, and only that stretch is measured.
  claim if result is some(ride) {
    is_ride(sightings, ride.wave, ride.first, ride.last)
      and ride.centimeters == sightings[ride.last].x - sightings[ride.first].x
  }

  // The player is never sold short: no ride that counts is missed, or is longer than this one.
  claim every wave: Int {
    every first in 0..sightings.size {
      every last in 0..sightings.size {
        if is_ride(sightings, wave, first, last) {
          result is some(ride) and ride.centimeters >= sightings[last].x - sightings[first].x
        }
      }
    }
  }

  var best: Ride? = none
  for last in 0..sightings.size {
    ride = best_ride_to(sightings, last) else continue
    if best is not some(other) or ride.centimeters > other.centimeters { best = ride }
  }

  best
}

// The longest ride that ends at this sighting.
fn best_ride_to(sightings: [Sighting], last: Int) -> Ride? {
  require 0 <= last < sightings.size
  claim if result is some(ride) {
    ride.last == last
      and is_ride(sightings, ride.wave, ride.first, last)
      and ride.centimeters == sightings[last].x - sightings[ride.first].x
  }

  claim every wave: Int {
    every first in 0..sightings.size {
      if is_ride(sightings, wave, first, last) {
        result is some(ride) and ride.centimeters >= sightings[last].x - sightings[first].x
      }
    }
  }

  :riding(wave) = standing(sightings[last]) else return none
  var best: Ride? = none
  for first in reverse 0..last {
    if standing(sightings[first]) != :riding(wave) { break }
    if last - first < sightings_a_second { continue }
    centimeters = sightings[last].x - sightings[first].x
    if best is not some(other) or centimeters > other.centimeters {
      best = Ride { wave, first, last, centimeters }
    }
  }

  best
}
