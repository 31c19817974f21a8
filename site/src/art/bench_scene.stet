// The workshop: the board hangs from a washing line on the beach, with the surf behind it.
import ./board { draw_board }
import ./brush { Brush, ink, point, sunny, white }
import ./sky { Palette, draw_sky, palette_of }
import ../beaches { Beach }
import ../basket { Item }
import ../bench { bench_camera, leg_handle, marker_of, nose_handle }
import ../craft { item_part, legs }
import ../vector { Vector }
import ../camera { Camera }
import ../design { Design, all_spots }

// `item` is the one that is selected or being carried, whose free straps are marked.
pub fn draw_bench(brush: Brush, beach: Beach, design: Design, item: Item?, seconds: F64) {
  palette = palette_of(beach)
  horizon = brush.size.y * 0.66
  draw_sky(brush, palette, horizon, seconds * 5.0)
  draw_surf(brush, palette, horizon, seconds)

  camera = bench_camera(brush.size)
  brush.through(camera, () => {
    draw_washing_line(brush, camera)
    if item is some(held) { draw_glow(brush, design, held) }
    draw_board(brush, design)
    if item is some(held) { draw_free_straps(brush, design, held) }
    brush.dashed_line(
      [leg_handle(design), legs(design.legs)[0].foot - point(0.04, 0.0)],
      "#1d334966",
      0.004,
    )
  })

  draw_handle(brush, camera.to_pixels(nose_handle(design)), "Nose")
  draw_handle(brush, camera.to_pixels(leg_handle(design)), "Legs")
}

fn draw_glow(brush: Brush, design: Design, item: Item) {
  part = item_part(design, item, design.fittings.get(item) else return)
  half = part.heading * ((part.length - part.height) / 2.0)
  brush.line([part.center - half, part.center + half], "#ffe766cc", part.height + 0.1)
}

fn draw_free_straps(brush: Brush, design: Design, item: Item) {
  for spot in all_spots() {
    if not design.has_room(item, spot) or design.fittings.get(item)?.spot == spot { continue }
    brush.disc(marker_of(design, spot), 0.016, white)
    brush.outline(0.005)
  }
}

fn draw_handle(brush: Brush, center: Vector, name: Str) {
  brush.disc(center, 14.0, sunny)
  brush.outline(2.0)
  for way in [-1.0, 1.0] {
    brush.line(
      [point(-4.5, 3.0), point(0.0, 7.5), point(4.5, 3.0)].map(it => center + it * way),
      ink,
      2.0,
    )
  }

  brush.label(name, center + point(0.0, 26.0), 12.0)
}

// Rows of swell run from the horizon down to the sand.
fn draw_surf(brush: Brush, palette: Palette, horizon: F64, seconds: F64) {
  depth = brush.size.y - horizon
  brush.box(0.0, horizon, brush.size.x, depth, palette.far_sea)
  rows = [
    (0.2, "{palette.crest}55"),
    (0.42, "{palette.crest}77"),
    (0.64, "#ffffffe0"),
    (0.72, "#f6e0ae"),
  ]
  for row, (share, color) in rows {
    lapping = (seconds * 0.9 + F64(row) * 1.7).sin()
    edge = List.filled_by(61, i => {
      x = brush.size.x * F64(i) / 60.0
      ripple = (x / (26.0 + 22.0 * F64(row)) + F64(row) * 2.0 - seconds * 0.5).sin()
      point(x, horizon + depth * (share + 0.025 * ripple + 0.02 * lapping))
    })

    brush.shape(edge + [brush.size, point(0.0, brush.size.y)], color)
  }
}

fn line_height(x: F64) -> F64 { 0.4 + 0.045 * x * x }

fn draw_washing_line(brush: Brush, camera: Camera) {
  xs = List.filled_by(21, i => camera.left() + (camera.right() - camera.left()) * F64(i) / 20.0)
  brush.line(xs.map(x => point(x, line_height(x))), ink, 0.006)
  for x in [-0.525, 0.225] {
    top = point(x, line_height(x))
    brush.line([top, point(x, 0.03)], "#1d334966", 0.004)
    peg = [top + point(0.0, 0.025), top - point(0.0, 0.05)]
    brush.line(peg, ink, 0.028)
    brush.line(peg, "#f0c27b", 0.016)
  }
}
