// The beach that runs along the far side of the bay, where the ride is measured. It's drawn in
// pixels, and a thing on the sand is level with the water that's in front of it.
import browser
import ./brush { Brush, ink, point, scatter, sunny, white }
import ./water { places_in_view }
import ../camera { Camera }
import ../goals { Peg, meters_for, meters_text }
import ../outing { Outing }
import ../vector { Vector }

// These are shares of the picture's height, from the top.
pub const sand_top = 0.22
pub const tape_level = 0.285
const sand_bottom = 0.335

const post_gap = 3.0

const laundry_colors: List<Text> = [
  "#ff7d6b", "#ffffff", "#6c5ce0", "#ffd93b", "#35c9bd", "#f7a8d0",
]

// A shirt, a towel, a pair of shorts and a sock, each hanging from the origin.
const laundry_paths: List<Text> = [
  "M-2 0l-2.5 2l1 1.2l1.2-.8V6h4.6V2.4l1.2 .8l1-1.2L2 0q-2 1.2-4 0z",
  "M-2.2 0h4.4v6.5h-4.4z",
  "M-2.4 0h4.8l.6 4.5H.6L0 2l-.6 2.5H-3z",
  "M-.9 0H.9v3l1.6 1q.4 1.4-1 1.2L-.9 3.8z",
]

fn across(camera: Camera, x: F64) -> F64 { camera.to_pixels(Vector { x }).x }

pub fn draw_shore(brush: Brush, camera: Camera, seconds: F64) {
  (width, height) = (brush.size.x, brush.size.y)
  draw_dunes(brush, camera.center.x * camera.scale * 0.25, 0.085, "#a9cf9f")
  draw_dunes(brush, camera.center.x * camera.scale * 0.5 + 900.0, 0.045, "#7fb989")
  for (reach, color) in [(0.012, "#ffffffcc"), (0.0, "#f6e0ae")] {
    edge = List.filled_by(61, i => {
      x = width * F64(i) / 60.0
      lapping = (camera.to_meters(Vector { x }).x * 2.1 + seconds * 1.5 + reach * 90.0).sin()
      point(x, height * (sand_bottom + reach + 0.005 * lapping))
    })

    brush.shape(edge + [point(width, height * sand_top), point(0.0, height * sand_top)], color)
  }

  for post in places_in_view(camera.left(), camera.right(), post_gap) {
    draw_washing(brush, camera, post, seconds)
  }
}

fn draw_dunes(brush: Brush, scroll: F64, share: F64, color: Str) {
  base = brush.size.y * sand_top + 1.0
  ridge = List.filled_by(61, i => {
    x = brush.size.x * F64(i) / 60.0
    swell = 0.6 + 0.28 * ((x + scroll) / 110.0).sin() + 0.12 * ((x + scroll) / 47.0).sin()
    point(x, base - brush.size.y * share * swell)
  })

  brush.shape(ridge + [point(brush.size.x, base), point(0.0, base)], color)
}

// One post, and the washing between it and the next. Every third gap is left empty.
fn draw_washing(brush: Brush, camera: Camera, post: Int, seconds: F64) {
  unit = brush.size.y / 100.0
  left = across(camera, F64(post) * post_gap)
  brush.line([point(left, 13.0 * unit), point(left, 24.0 * unit)], "#8c6a44", 0.6 * unit)
  if post.floor_mod(3) == 2 { return }

  line = List.filled_by(
    7,
    i => point(
      left + F64(i) / 6.0 * post_gap * camera.scale,
      (13.5 + 0.2 * F64(i * (6 - i))) * unit,
    ),
  )
  brush.line(line, "#5b6b78", 1.0)
  for i in 1..6 {
    flutter = 0.12 * (seconds * 3.0 + F64(post + i * 2)).sin()
    brush.placed(line[i], flutter, () => {
      brush.pen.scale(unit * 0.9, unit * 0.9)
      brush.pen.fill_style = laundry_colors[(scatter(post, i) * 6.0).to_int_clamped(0, 5)]
      brush.pen.fill(
        Path2D(laundry_paths[(scatter(post, i + 7) * 4.0).to_int_clamped(0, 3)]),
        :nonzero,
      )
    })
  }
}

// Whether a flag that's this many pixels across says what's true of that place on the beach.
spec fn is_true_flag(text: Str, x: F64, camera: Camera, outing: Outing, number: Int) -> Bool {
  ride = outing.voyage.ride else return false
  start = F64(outing.voyage.frames[ride.first].sighting.x) / 100.0
  end = camera.to_pixels(Vector { x: start + F64(ride.centimeters) / 100.0 }).x
  is_catch = text == "Caught!" and identical(x, camera.to_pixels(Vector { x: start }).x)
  is_peg = any peg: Peg {
    goal = meters_for(outing.beach, peg)
    text == "Peg at {goal} m" and identical(x, camera.to_pixels(Vector { x: start + F64(goal) }).x)
  }

  distance = meters_text(ride.centimeters)
  is_finish = if end > 0.0 {
    text == distance and identical(x, end)
  } else {
    text == "← {distance}"
  }

  (number >= ride.first and (is_catch or is_peg)) or (number >= ride.last and is_finish)
}

// A tape measure unrolls along the sand from where the wave was caught, and a flag marks its end.
pub fn draw_measure(brush: Brush, camera: Camera, outing: Outing, number: Int) {
  claim before draw_flag(_, foot, text, _, _) { is_true_flag(text, foot.x, camera, outing, number) }
  claim if outing.voyage.ride is some(ride) and number >= ride.last { draw_finish called }

  // The tape starts where the wave was caught, and is as long as the ride so far.
  claim before draw_tape(_, seen_by, from, length, _) {
    outing.voyage.ride is some(ride)
      and identical(seen_by, camera)
      and identical(from, F64(outing.voyage.frames[ride.first].sighting.x) / 100.0)
      and identical(length, F64(outing.centimeters_by(number)) / 100.0)
  }

  ride = outing.voyage.ride else return
  if number < ride.first { return }

  start = F64(outing.frame(ride.first).sighting.x) / 100.0
  meters = F64(outing.centimeters_by(number)) / 100.0
  level = brush.size.y * tape_level
  draw_tape(brush, camera, start, meters, level)
  for peg in [Peg.ride, Peg.long_ride] {
    goal = meters_for(outing.beach, peg)
    color = if meters >= F64(goal) { "#8fdc7a" } else { white }
    draw_flag(brush, point(across(camera, start + F64(goal)), level), "Peg at {goal} m", color, 0.1)
  }

  draw_flag(brush, point(across(camera, start), level), "Caught!", white, 0.1)
  end = point(across(camera, start + meters), level)
  if number >= ride.last { draw_finish(brush, end, meters_text(ride.centimeters)) }

  brush.disc(end + point(11.0, -2.0), 12.0, "#e5484d")
  brush.outline(1.5)
  brush.disc(end + point(11.0, -2.0), 4.0, white)
}

// Once the board has drifted on past the flag, a sign points back to it.
fn draw_finish(brush: Brush, foot: Vector, distance: Str) {
  claim draw_flag called

  if foot.x > 0.0 {
    draw_flag(brush, foot, distance, sunny, 0.19)
  } else {
    draw_flag(brush, point(52.0, foot.y), "← {distance}", sunny, 0.19)
  }
}

fn draw_tape(brush: Brush, camera: Camera, start: F64, meters: F64, level: F64) {
  // A number stands just short of the place that's that many meters from the start.
  claim before Brush.label(_, text, at, _, _) {
    text.to_int() is some(count)
      and count >= 1
      and identical(at.x, camera.to_pixels(Vector { x: start + F64(count) }).x - 11.0)
  }

  (left, right) = (across(camera, start), across(camera, start + meters))
  brush.shape(
    [
      point(left, level - 9.0),
      point(right, level - 9.0),
      point(right, level + 9.0),
      point(left, level + 9.0),
    ],
    sunny,
  )
  brush.outline(1.5)
  for quarter in places_in_view(camera.left() - start, camera.right() - start, 0.25) {
    x = across(camera, start + F64(quarter) / 4.0)
    if quarter <= 0 or x > right { continue }
    if quarter % 4 == 0 {
      brush.line([point(x, level - 9.0), point(x, level + 9.0)], ink, 1.5)
      meter = quarter / 4
      brush.label("{meter}", point(across(camera, start + F64(meter)) - 11.0, level + 1.0), 12.0)
    } else {
      brush.line([point(x, level - 9.0), point(x, level - 5.0)], ink, 1.0)
    }
  }
}

// `tallness` is a share of the picture's height.
fn draw_flag(brush: Brush, foot: Vector, text: Str, color: Str, tallness: F64) {
  claim Brush.label called
  claim before Brush.label(_, words, _, _, _) { words == text }
  claim before Brush.tag(_, _, at, _, _) { at.x == foot.x or foot.x.is_nan() }

  top = foot - point(0.0, brush.size.y * tallness)
  brush.line([foot, top], ink, 2.0)
  brush.tag(text, top, 14.0, color)
}
