// The replay's picture, which depends only on the outing, its rival and the playhead.
import browser
import ./arrows { draw_forces }
import ./board { draw_board }
import ./brush { Brush, point, scatter }
import ./shore { draw_measure, draw_shore, sand_top }
import ./sky { draw_sky, palette_of }
import ./water {
  draw_depths, draw_face, draw_foam, draw_sand, draw_surface, draw_water, places_in_view,
}
import ../camera { Camera }
import ../outing { Outing, frame_number }
import ../ride { sightings_a_second, standing }
import ../rival { Rival }
import ../vector { Vector }

// Calm water is this share of the way down the picture.
const calm_level = 0.8

const ghost_opacity = 0.45

// The camera follows where the board is on average, so that it doesn't jolt when the board does.
pub fn sea_camera(outing: Outing, playhead: F64, size: Vector) -> Camera {
  tallest = outing.surf.heights.max() else 0.0
  scale = min(size.x / 4.0, size.y / max(2.6, (tallest + 0.15) / 0.44))
  x = [-18.0, -9.0, 0.0, 9.0, 18.0].sum(offset => outing.pose(max(0.0, playhead + offset)).middle.x)
    / 5.0
  Camera { center: point(x, (calm_level - 0.5) * size.y / scale), scale, size }
}

pub fn draw_outing(brush: Brush, outing: Outing, rival: Rival?, playhead: F64, shows_forces: Bool) {
  camera = sea_camera(outing, playhead, brush.size)
  palette = palette_of(outing.beach)
  sea = outing.sea(playhead)
  number = frame_number(playhead)
  pose = outing.pose(playhead)

  draw_sky(brush, palette, brush.size.y * sand_top, camera.center.x * 6.0 + sea.time * 4.0)
  brush.box(0.0, brush.size.y * sand_top, brush.size.x, brush.size.y, palette.far_sea)
  draw_glints(brush, camera, sea.time)
  draw_shore(brush, camera, sea.time)
  draw_measure(brush, camera, outing, number)
  brush.through(camera, () => {
    draw_water(brush, camera, sea, palette, 1.0)
    draw_depths(brush, camera, sea)
    draw_surface(brush, camera, sea)
    if outing.voyage.ride is some(ride) and outing.is_riding(number) {
      draw_face(brush, sea, sea.waves[ride.wave])
    }

    draw_spray(brush, outing, playhead)
    if rival is some(ghost) and not ghost.has_finished(number) {
      draw_afloat(brush, ghost.outing, playhead, ghost_opacity)
    }

    draw_afloat(brush, outing, playhead, 1.0)
    draw_water(brush, camera, sea, palette, 0.33)
    draw_foam(brush, camera, sea)
    draw_sand(brush, camera, sea)
    if shows_forces {
      draw_forces(
        brush,
        pose.place(outing.craft.balance_point(pose.slide)),
        outing.frame(number).forces,
      )
    }
  })
}

fn draw_afloat(brush: Brush, outing: Outing, playhead: F64, opacity: F64) {
  pose = outing.pose(playhead)
  is_wincing = standing(outing.frame(frame_number(playhead)).sighting) is :nose_buried | :capsized
  brush.placed(pose.middle, pose.pitch, () => {
    brush.pen.global_alpha = opacity
    draw_board(brush, outing.design, pose.slide, is_wincing)
  })
}

// Light catches the calm water between the board and the beach.
fn draw_glints(brush: Brush, camera: Camera, seconds: F64) {
  for place in places_in_view(camera.left(), camera.right(), 0.25) {
    nearness = scatter(place, 5)
    x = camera.to_pixels(point(F64(place) * 0.25, 0.0)).x
    y = brush.size.y * (0.37 + 0.41 * nearness)
    half = (5.0 + 14.0 * nearness) * (1.0 + 0.3 * (seconds * 1.5 + F64(place)).sin())
    brush.line([point(x - half, y), point(x + half, y)], "#ffffff66", 1.5 + 1.5 * nearness)
  }
}

// Each recent frame has thrown up a few drops, higher when the board was fast through the water.
fn draw_spray(brush: Brush, outing: Outing, playhead: F64) {
  (now, sea_now) = (frame_number(playhead), outing.sea(playhead))
  for number in max(0, now - 30)..=now {
    frame = outing.frame(number)
    vigor = min(frame.water_speed - 0.7, 2.2)
    if vigor <= 0.0 or frame.forces.buoyancy.y <= 0.0 { continue }

    sea = outing.sea(F64(number))
    age = (playhead - F64(number)) / F64(sightings_a_second)
    for drop in 0..4 {
      source = frame.pose.place(point(1.3 * scatter(number, drop) - 0.75, 0.0))
      surface = sea.surface(source.x)
      if (source.y - surface.height).abs() > 0.14 { continue }
      velocity = surface.current + point(0.3, 0.5 + 0.6 * scatter(number, drop + 9)) * vigor
      place = point(source.x, surface.height) + velocity * age - point(0.0, 4.9 * age * age)
      if place.y < sea_now.surface(place.x).height - 0.03 { continue }
      brush.disc(
        place,
        (0.008 + 0.018 * scatter(number, drop + 5)) * (1.0 - 1.8 * age),
        "#ffffffe0",
      )
    }
  }
}
