// The sky, which is different at each beach. It's drawn in pixels.
import browser
import ./brush { Brush, point, scatter }
import ../beaches { Beach }

pub data Palette { sky: Text, haze: Text, sun: Text, far_sea: Text, crest: Text, deep: Text }

fn colors(sky: Str, haze: Str, sun: Str, far_sea: Str, crest: Str, deep: Str) -> Palette {
  Palette { sky, haze, sun, far_sea, crest, deep }
}

pub fn palette_of(beach: Beach) -> Palette {
  match beach {
    :cove => colors("#74c6f2", "#dff4fb", "#fff3b0", "#9fdfe6", "#2fc0cf", "#0d6a9c")
    :suds => colors("#b6b0f2", "#ffe6f0", "#ffffff", "#c3e6ee", "#55c8d8", "#3a6fb5")
    :washboard => colors("#6fb2dd", "#e9f3df", "#fffbe0", "#a5d8cf", "#2cb3a5", "#0c6273")
    :mangle => colors("#56708f", "#c9d5dc", "#e8eef2", "#8fb2bf", "#2a93ad", "#123c63")
    :rinse => colors("#f59a7c", "#ffe7b3", "#fffbe6", "#c5c6e2", "#3aaebd", "#27508c")
  }
}

// The clouds are `drift` pixels to the left of where they began.
pub fn draw_sky(brush: Brush, palette: Palette, horizon: F64, drift: F64) {
  brush.pen.fill_style = brush.fade(0.0, palette.sky, horizon, palette.haze)
  brush.pen.fill_rect(0, 0, brush.size.x, horizon + 1.0)

  size = min(horizon, 130.0)
  sun = point(brush.size.x * 0.7, horizon * 0.3)
  brush.disc(sun, size * 0.34, "#ffffff33")
  brush.disc(sun, size * 0.22, palette.sun)

  lap = brush.size.x + 300.0
  for cloud in 0..4 {
    x = (lap * (F64(cloud) + 0.6 * scatter(cloud, 1)) / 4.0 - drift).floor_mod(lap) - 150.0
    y = horizon * (0.22 + 0.4 * scatter(cloud, 2))
    draw_cloud(brush, x, y, size * (0.1 + 0.07 * scatter(cloud, 3)))
  }
}

fn draw_cloud(brush: Brush, x: F64, y: F64, puff: F64) {
  color = "#fbfdff"
  brush.line([point(x - 2.2 * puff, y), point(x + 2.2 * puff, y)], color, puff * 1.1)
  brush.disc(point(x - 0.9 * puff, y - 0.4 * puff), puff * 0.85, color)
  brush.disc(point(x + 0.5 * puff, y - 0.6 * puff), puff * 1.1, color)
}
