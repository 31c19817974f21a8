// A set of waves on its way to the shore. Lengths are in meters and times in seconds. The board is
// left at x = 0, and calm water is at y = 0.
import math { tau }
import ./vector { Vector }

const back_length = 7.0
const wave_spacing = 17.0
const first_crest = -11.0

// The current dies away to nothing at this depth.
const current_depth = 1.6

const chop_length = 2.3
const chop_speed = 1.4

const deepest_bed = -2.4
const bed_slope = 0.16

// A wave has this share of its full height when its crest is at `x`.
pub data Mark { x: F64, share: F64 }

pub data Surf {
  speed: F64,
  // The full height of each wave, in the order that they arrive.
  heights: List<F64>,
  // The distance from a crest to the foot of its face.
  face_length: F64,
  // The speed of the water at a full-grown crest, as a share of the wave's speed.
  push: F64,
  // The height of the ripples that the wind blows out to sea.
  chop: F64 = 0.0,
  // The marks are in order of x.
  marks: List<Mark>,
  shore: F64,
}

pub data Wave { crest: F64, height: F64, crest_current: F64 }

// The sea at one instant.
pub data Sea { waves: List<Wave>, speed: F64, face_length: F64, chop: F64, shore: F64, time: F64 }

// The water at one point. `depth` is negative above the surface.
pub data Water { depth: F64, slope: F64 = 0.0, velocity: Vector = Vector {} }

pub data Surface { height: F64, slope: F64, current: Vector }

pub fn Surf.at(self, time: F64) -> Sea {
  // The waves are numbered as they arrive, and every one moves at the speed that the judge is told.
  claim identical((result.speed, result.face_length), (@speed, @face_length))
  claim result.waves.size == @heights.size
  claim every i, wave in result.waves {
    identical(wave.crest, first_crest - F64(i) * wave_spacing + @speed * time)
  }

  var waves = List<Wave>()
  for i, full_height in @heights {
    crest = first_crest - F64(i) * wave_spacing + @speed * time
    share = @share_at(crest)
    waves.push(Wave { crest, height: full_height * share, crest_current: @speed * @push * share })
  }

  Sea { waves, speed: @speed, face_length: @face_length, chop: @chop, shore: @shore, time }
}

fn Surf.share_at(self, x: F64) -> F64 {
  next = @marks.find_where(mark => mark.x > x) else return @marks.last()?.share else 1.0
  if next == 0 { return @marks[0].share }
  (from, to) = (@marks[next - 1], @marks[next])
  from.share + (to.share - from.share) * (x - from.x) / (to.x - from.x)
}

// Deep water with no waves.
pub fn Sea.calm() -> Sea {
  Sea { waves: [], speed: 0.0, face_length: 1.0, chop: 0.0, shore: 1000.0, time: 0.0 }
}

pub fn Sea.surface(self, x: F64) -> Surface {
  var height = 0.0, slope = 0.0, current = 0.0
  for wave in @waves {
    length = if x >= wave.crest { @face_length } else { -back_length }
    out = (x - wave.crest) / length
    if out >= 1.0 { continue }

    // This curve is level at both ends, and steepest a third of the way from the crest.
    rest = 1.0 - out
    shape = rest * rest * rest * (1.0 + 3.0 * out)
    height += wave.height * shape
    slope -= wave.height * 12.0 * out * rest * rest / length
    current += wave.crest_current * shape
  }

  // Water at the surface stays on the surface, which settles how fast it rises.
  var rise = (current - @speed) * slope
  if @chop > 0.0 {
    phase = (x + chop_speed * @time) * tau / chop_length
    ripple_slope = @chop / 2.0 * phase.cos() * tau / chop_length
    height += @chop / 2.0 * phase.sin()
    slope += ripple_slope
    rise += (current + chop_speed) * ripple_slope
  }

  Surface { height, slope, current: Vector { x: current, y: rise } }
}

pub fn Sea.water(self, point: Vector) -> Water {
  surface = @surface(point.x)
  depth = surface.height - point.y
  strength = (1.0 - depth / current_depth).clamp(0.0, 1.0)
  Water { depth, slope: surface.slope, velocity: surface.current * strength }
}

// The height of the sand, which rises through calm water at the shore.
pub fn Sea.bed(self, x: F64) -> F64 { max(deepest_bed, (x - @shore) * bed_slope) }
