// Where things are on the workshop's canvas.
import ./basket { Item }
import ./camera { Camera }
import ./craft { mount_of, side_of }
import ./design { Design, Spot, Station, all_spots }
import ./vector { Vector }

pub fn bench_camera(size: Vector) -> Camera {
  Camera.fitting(Vector { y: -0.13 }, Vector { x: 1.95, y: 1.25 }, size)
}

// The free spot for this item that's nearest to a point.
fn nearest_spot(design: Design, item: Item, point: Vector) -> Spot? {
  all_spots()
    .filter(spot => design.has_room(item, spot))
    .min_by(spot => (marker_of(design, spot) - point).length())
}

// Where a spot is marked, which is a little out from its strap so that deck and belly are apart.
pub fn marker_of(design: Design, spot: Spot) -> Vector {
  mount = mount_of(design, spot)
  mount.point + mount.heading.normal() * (side_of(spot) * 0.07)
}

// Where an item goes when it's picked from the basket and not dragged.
pub fn usual_spot(design: Design, item: Item) -> Spot? {
  nearest_spot(design, item, match item.kind {
    :float => Vector { y: -0.1 }
    :tray => Vector { x: -0.25, y: -0.1 }
    :scoop => Vector { x: -0.6, y: 0.1 }
    :weight => Vector { x: -0.1, y: 0.1 }
  })
}

pub fn spot_name(spot: Spot) -> Text {
  match spot {
    :deck(station) => "On top, {station_name(station)}"
    :belly(station) => "Beneath, {station_name(station)}"
    :back_foot => "On the back foot"
    :front_foot => "On the front foot"
  }
}

table station_name(station: Station) -> Str {
  0 => "at the tail"
  1 => "45 cm back"
  2 => "30 cm back"
  3 => "15 cm back"
  4 => "in the middle"
  5 => "15 cm forward"
  6 => "30 cm forward"
  7 => "45 cm forward"
  8 => "at the nose"
}
