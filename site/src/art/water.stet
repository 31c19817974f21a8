// The sea that the board is in, drawn in meters.
import browser
import ./brush { Brush, point, scatter, sunny, white }
import ./sky { Palette }
import ../camera { Camera }
import ../sea { Sea, Wave }
import ../vector { Vector }

const samples = 140

fn surface_between(sea: Sea, from: F64, to: F64) -> List<Vector> {
  List.filled_by(samples + 1, i => {
    x = from + (to - from) * F64(i) / F64(samples)
    point(x, sea.surface(x).height)
  })
}

fn down_to_bottom(edge: [Vector], camera: Camera) -> List<Vector> {
  edge + [point(camera.right(), camera.bottom()), point(camera.left(), camera.bottom())]
}

// The water is drawn once behind the board and then faintly in front, so that wet parts look wet.
pub fn draw_water(brush: Brush, camera: Camera, sea: Sea, palette: Palette, opacity: F64) {
  brush.trace(down_to_bottom(surface_between(sea, camera.left(), camera.right()), camera))
  brush.pen.fill_style = brush.fade(1.0, palette.crest, -1.1, palette.deep)
  brush.pen.global_alpha = opacity
  brush.pen.fill()
  brush.pen.global_alpha = 1
}

// Streaks and specks that stay where they are, so that the eye can tell how fast the board goes.
pub fn draw_depths(brush: Brush, camera: Camera, sea: Sea) {
  for place in places_in_view(camera.left(), camera.right(), 0.35) {
    x = (F64(place) + scatter(place, 1)) * 0.35
    depth = 0.12 + 1.5 * scatter(place, 2)
    lifted = 1.0 - depth / 2.4
    streak = [0.0, 0.1, 0.2, 0.3].map(along => {
      at = x + along * (0.3 + scatter(place, 3))
      point(at, sea.surface(at).height * lifted - depth)
    })

    brush.line(streak, "#ffffff24", 0.03)
  }
}

// The numbers of the places, `gap` apart, that might show between two edges.
pub fn places_in_view(left: F64, right: F64, gap: F64) -> List<Int> {
  first = (left / gap).floor().to_int_clamped() - 2
  List.filled_by(((right - left) / gap).to_int_clamped(0, 400) + 5, i => first + i)
}

pub fn draw_surface(brush: Brush, camera: Camera, sea: Sea) {
  brush.line(surface_between(sea, camera.left(), camera.right()), "#ffffffd0", 0.022)
}

pub fn draw_foam(brush: Brush, camera: Camera, sea: Sea) {
  for wave in sea.waves {
    if camera.left() - 3.0 < wave.crest < camera.right() + 3.0 { draw_suds(brush, sea, wave) }
  }
}

// Suds boil up at the crest, and trail away down the back of the wave.
fn draw_suds(brush: Brush, sea: Sea, wave: Wave) {
  froth = min(1.0, wave.crest_current / 3.0)
  for bubble in 0..70 {
    age = (sea.time * 0.45 + scatter(bubble, 1)).floor_mod(1.0)
    x = wave.crest + 0.3 - age * (0.5 + 2.2 * scatter(bubble, 2))
    radius = froth * (0.025 + 0.07 * scatter(bubble, 3)) * min(age * 8.0, 1.0) * (1.0 - age)
    y = sea.surface(x).height + 0.02 - 0.16 * age * scatter(bubble, 4)
    brush.disc(point(x, y), radius, if bubble % 4 == 0 { "#dff6ff" } else { white })
  }
}

// Lights up the stretch of a wave on which a ride counts.
pub fn draw_face(brush: Brush, sea: Sea, wave: Wave) {
  brush.line(surface_between(sea, wave.crest, wave.crest + sea.face_length), sunny, 0.05)
}

pub fn draw_sand(brush: Brush, camera: Camera, sea: Sea) {
  edge = [camera.left(), camera.right()].map(x => point(x, sea.bed(x)))
  if edge[1].y < camera.bottom() { return }
  brush.shape(edge + [point(camera.right(), -3.0), point(camera.left(), -3.0)], "#f2d79b")
  brush.line(edge, "#d9b66f", 0.025)
}
