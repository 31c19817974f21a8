// Where things are on the workshop's canvas, and what dragging them does. Points are in meters.
import ./basket { Item }
import ./camera { Camera }
import ./craft {
  along_board, board_thickness, hinge_x, item_part, leg_length, legs, mount_of, side_of, tip_x,
}
import ./design {
  Bend, Design, Spot, Spread, Station, all_spots, least_bend, most_bend, most_spread,
}
import ./vector { Vector }

// A dragged item snaps to a strap within this distance.
const snap_distance = 0.24

// A marker or a handle can be pressed from this far away.
const marker_reach = 0.03
const handle_reach = 0.08

// What a pointer can take hold of.
pub type Grip = item(Item) | nose | legs

pub fn bench_camera(size: Vector) -> Camera {
  Camera.fitting(Vector { y: -0.13 }, Vector { x: 2.02, y: 1.25 }, size)
}

pub fn nose_handle(design: Design) -> Vector { along_board(design.nose, tip_x + 0.14).point }

pub fn leg_handle(design: Design) -> Vector { Vector { x: -0.89, y: legs(design.legs)[0].foot.y } }

pub fn grip_at(design: Design, point: Vector) -> Grip? {
  if (point - nose_handle(design)).length() < handle_reach { return :nose }
  if (point - leg_handle(design)).length() < handle_reach { return :legs }

  // Where items overlap, the one whose middle is nearest is taken.
  var nearest: (Item, F64)? = none
  for item, fitting in design.fittings {
    part = item_part(design, item, fitting)
    offset = point - part.center
    is_on_it = offset.dot(part.heading).abs() <= part.length / 2.0 + 0.01
      and offset.dot(part.heading.normal()).abs() <= part.height / 2.0 + 0.035
    if is_on_it and offset.length() < (nearest?.1 else F64.infinity()) {
      nearest = (item, offset.length())
    }
  }

  (item, _) = try nearest
  :item(item)
}

// The design that results from letting go at this point. An item that's dropped away from the
// board, or outside the picture, goes back to the basket.
pub fn dragged(take design: Design, grip: Grip, point: Vector, is_outside: Bool = false) -> Design {
  match grip {
    :nose => {
      angle = point.y.atan2(max(point.x - hinge_x, 0.05))
      design.nose = Bend(angle.to_degrees().round().to_int_clamped(least_bend, most_bend))
    }
    :legs => {
      angle = ((-point.y - board_thickness) / leg_length).clamp(0.0, 1.0).asin()
      design.legs = Spread(angle.to_degrees().round().to_int_clamped(0, most_spread))
    }
    :item(item) if is_outside => design.detach(item)
    :item(item) => match nearest_spot(design, item, point) {
      some(spot) if (marker_of(design, spot) - point).length() <= snap_distance =>
        design.attach(item, spot)
      else => design.detach(item)
    }
  }

  design
}

// The marker that is under a point, if the item could move to it.
pub fn strap_at(design: Design, item: Item, point: Vector) -> Spot? {
  spot = try nearest_spot(design, item, point)
  if (marker_of(design, spot) - point).length() <= marker_reach { spot } else { none }
}

// The free spot for this item that's nearest to a point.
fn nearest_spot(design: Design, item: Item, point: Vector) -> Spot? {
  all_spots()
    .filter(spot => design.has_room(item, spot))
    .min_by(spot => (marker_of(design, spot) - point).length())
}

// Where a spot is marked, which is a little out from its strap so that deck and belly are apart.
pub fn marker_of(design: Design, spot: Spot) -> Vector {
  mount = mount_of(design, spot)
  mount.point + mount.heading.normal() * (side_of(spot) * 0.07)
}

// Where an item goes when it's picked from the basket and not dragged.
pub fn usual_spot(design: Design, item: Item) -> Spot? {
  nearest_spot(design, item, match item.kind {
    :float => Vector { y: -0.1 }
    :tray => Vector { x: -0.25, y: -0.1 }
    :scoop => Vector { x: -0.6, y: 0.1 }
    :weight => Vector { x: -0.1, y: 0.1 }
  })
}

pub fn spot_name(spot: Spot) -> Text {
  match spot {
    :deck(station) => "On top, {station_name(station)}"
    :belly(station) => "Beneath, {station_name(station)}"
    :back_foot => "On the back foot"
    :front_foot => "On the front foot"
  }
}

table station_name(station: Station) -> Str {
  0 => "at the tail"
  1 => "45 cm back"
  2 => "30 cm back"
  3 => "15 cm back"
  4 => "in the middle"
  5 => "15 cm forward"
  6 => "30 cm forward"
  7 => "45 cm forward"
  8 => "at the nose"
}
