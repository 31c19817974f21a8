// Turns a design into parts that have a place, a mass and a shape. Places are in the board's own
// frame, in meters from the middle of the board.
import ./basket { Item }
import ./design { Bend, Design, Fitting, Spot, Spread }
import ./forces { Part }
import ./vector { Vector }

pub const tail_x = -0.7
pub const hinge_x = 0.35
pub const tip_x = 0.7
pub const board_thickness = 0.03

const first_station_x = -0.6
const station_gap = 0.15

// The board is cut into strips, so that each can be wet or dry by itself.
const strip_count = 8
const board_width = 0.38
const board_kilograms_a_square_meter = 7.0
const board_liters_a_square_meter = 10.0

// Water leaks through the felt and the mesh, so the board skims worse than a tray and drags more.
const felt_tightness = 0.6
const felt_friction = 0.022
const tray_friction = 0.003
const tray_width = 0.42
const scoop_mouth_area = 0.05

pub const leg_length = 0.9
const leg_crossing_x = -0.1
const leg_kilograms = 0.8

// The iron slides this far each way, unless the flat of the deck ends sooner.
const longest_slide = 0.25

pub data Leg { top: Vector, foot: Vector }

// A point on the board, and the way that the board runs there.
pub data Mount { point: Vector, heading: Vector = Vector { x: 1.0 } }

// `iron` is where it rests. It can slide from `back_stop`, which is negative, to `front_stop`.
pub data Slider { iron: Part, stiffness: F64, back_stop: F64, front_stop: F64 }

// The hull is everything that's rigid, which is all but the iron.
pub data Craft {
  hull: List<Part>,
  slider: Slider?,
  hull_kilograms: F64,
  hull_center: Vector,
  hull_inertia: F64,
  nose_tip: Vector,
}

pub fn Craft.new(design: Design) -> Craft {
  // After the board's eight strips and the legs' four halves comes one part for each thing that's
  // strapped on, with that thing's mass and volume. The iron is kept apart, on its slider.
  spec fixed = design.attached().filter(item => item != :iron)
  claim result.hull.size == 12 + fixed.size
  claim every i, item in fixed { is_made_of(result.hull[12 + i], item) }
  claim if result.slider is some(slider) {
    design.has(:iron) and is_made_of(slider.iron, :iron)
  } else {
    not design.has(:iron)
  }

  var hull = strips(design.nose) + legs(design.legs).flat_map(leg => leg_parts(leg))
  var slider: Slider? = none
  attached = design.attached()
  for at, item in attached {
    invariant (slider is not none) == attached[..at].has(:iron)

    part = item_part(design, item, design.fittings.get(item) else continue)
    if item == :iron { slider = Slider(part, design.spring.stiffness) } else { hull.push(part) }
  }

  hull_kilograms = hull.sum(part => part.kilograms)
  var hull_center = Vector {}
  for part in hull {
    hull_center += part.center * (part.kilograms / hull_kilograms)
  }

  hull_inertia = hull.sum(part => inertia_about(part, hull_center))
  nose_tip = along_board(design.nose, tip_x).point
  Craft { hull, slider, hull_kilograms, hull_center, hull_inertia, nose_tip }
}

spec fn is_made_of(part: Part, item: Item) -> Bool {
  identical((part.kilograms, part.liters), (item.kilograms, item.liters))
}

pub fn Craft.kilograms(self) -> F64 { @hull_kilograms + (@slider?.iron.kilograms else 0.0) }

pub fn Craft.liters(self) -> F64 {
  @hull.sum(part => part.liters) + (@slider?.iron.liters else 0.0)
}

// Where the whole craft balances, with the iron this far from where it rests.
pub fn Craft.balance_point(self, slide: F64) -> Vector {
  iron = @slider?.iron else return @hull_center
  place = iron.center + Vector { x: slide }
  @hull_center + (place - @hull_center) * (iron.kilograms / @kilograms())
}

fn Slider.new(iron: Part, stiffness: F64) -> Slider {
  back_stop = max(-longest_slide, tail_x + 0.1 - iron.center.x)
  front_stop = min(longest_slide, hinge_x - 0.05 - iron.center.x)
  Slider { iron, stiffness, back_stop, front_stop }
}

fn inertia_about(part: Part, pivot: Vector) -> F64 {
  arm = part.center - pivot
  part.kilograms * (arm.dot(arm) + part.length * part.length / 12.0)
}

// The point that would be at `x` if the nose were flat.
pub fn along_board(nose: Bend, x: F64) -> Mount {
  if x <= hinge_x { return Mount { point: Vector { x } } }
  heading = Vector.at_angle(F64(nose).to_radians())
  Mount { point: Vector { x: hinge_x } + heading * (x - hinge_x), heading }
}

fn strips(nose: Bend) -> List<Part> {
  length = (tip_x - tail_x) / F64(strip_count)
  List.filled_by(strip_count, i => {
    x = tail_x + (F64(i) + 0.5) * length
    mount = along_board(nose, x)
    taper = 1.0 - 0.6 * max(0.0, x - hinge_x) / (tip_x - hinge_x)
    area = length * board_width * taper
    Part {
      center: mount.point,
      heading: mount.heading,
      length,
      height: board_thickness,
      kilograms: area * board_kilograms_a_square_meter,
      liters: area * board_liters_a_square_meter,
      flat_area: area * felt_tightness,
      end_area: area * felt_friction,
    }
  })
}

// The legs cross like scissors. The first ends in the back foot, and the second in the front one.
pub fn legs(spread: Spread) -> List<Leg> {
  span = Vector.at_angle(F64(spread).to_radians()) * leg_length
  (back, front) = (leg_crossing_x - span.x / 2.0, leg_crossing_x + span.x / 2.0)
  top = -board_thickness
  [
    Leg { top: Vector { x: front, y: top }, foot: Vector { x: back, y: top - span.y } },
    Leg { top: Vector { x: back, y: top }, foot: Vector { x: front, y: top - span.y } },
  ]
}

fn leg_parts(leg: Leg) -> List<Part> {
  run = leg.foot - leg.top
  [0.25, 0.75].map(share => Part {
    center: leg.top + run * share,
    heading: run / leg_length,
    length: leg_length / 2.0,
    height: 0.02,
    kilograms: leg_kilograms / 2.0,
    liters: 0.15,
    end_area: 0.0001,
    side_area: 0.003,
  })
}

// Where a spot's strap is.
pub fn mount_of(design: Design, spot: Spot) -> Mount {
  match spot {
    :deck(station) | :belly(station) => {
      middle = along_board(design.nose, first_station_x + F64(station) * station_gap)
      Mount {
        ..middle,
        point: middle.point + middle.heading.normal() * side_of(spot) * board_thickness / 2.0,
      }
    }
    :back_foot => Mount { point: legs(design.legs)[0].foot }
    :front_foot => Mount { point: legs(design.legs)[1].foot }
  }
}

// A thing sits above its strap on the deck, and hangs below it anywhere else.
pub fn side_of(spot: Spot) -> F64 {
  if spot is :deck(_) { 1.0 } else { -1.0 }
}

pub fn item_part(design: Design, item: Item, fitting: Fitting) -> Part {
  claim is_made_of(result, item)

  mount = mount_of(design, fitting.spot)
  tilt = Vector.at_angle(F64(fitting.tilt).to_radians())

  // A tilted thing stands off from the board, so that it only touches at one edge.
  standoff = (item.height + item.length * tilt.y.abs()) / 2.0
  solid = Part {
    center: mount.point + mount.heading.normal() * (side_of(fitting.spot) * standoff),
    heading: mount.heading.turned(tilt),
    length: item.length,
    height: item.height,
    kilograms: item.kilograms,
    liters: item.liters,
    end_area: 0.14 * item.height * item.height,
    side_area: 0.5 * item.height * item.length,
  }

  tray_area = item.length * tray_width
  match item.kind {
    :tray => Part { ..solid, flat_area: tray_area, end_area: tray_area * tray_friction }
    :scoop => Part { ..solid, mouth_area: scoop_mouth_area }
    :float | :weight => solid
  }
}
