// The board and all that's strapped to it, drawn in meters in the board's own frame.
import ./brush { Brush, ink, point, white }
import ./items { draw_item }
import ../basket { Item }
import ../craft { along_board, hinge_x, item_part, legs, mount_of, tail_x, tip_x }
import ../design { Bend, Design }
import ../vector { Vector }

const line_width = 0.007
const steel = "#c9d4de"
const stripe_count = 14

// The iron is `slide` ahead of where it rests. The board shuts its eye when its nose is buried.
pub fn draw_board(brush: Brush, design: Design, slide: F64 = 0.0, is_wincing: Bool = false) {
  draw_legs(brush, design)
  draw_cover(brush, design.nose)
  for item in design.attached() {
    if item != :iron { draw_strapped(brush, design, item) }
  }

  draw_iron(brush, design, slide)
  draw_eye(brush, design.nose, is_wincing)
}

fn draw_tube(brush: Brush, points: [Vector], width: F64) {
  brush.line(points, ink, width + 2.0 * line_width)
  brush.line(points, steel, width)
}

fn draw_legs(brush: Brush, design: Design) {
  draw_tube(
    brush,
    [point(tail_x, -0.01), point(tail_x - 0.08, -0.01), point(tail_x - 0.1, 0.03)],
    0.006,
  )
  for leg in legs(design.legs) {
    draw_tube(brush, [leg.top, leg.foot], 0.014)
    brush.disc(leg.foot, 0.02, "#e5484d")
    brush.outline(line_width)
  }
}

// A point that is `height` above the middle of the board's edge.
fn on_board(nose: Bend, x: F64, height: F64) -> Vector {
  mount = along_board(nose, x)
  mount.point + mount.heading.normal() * height
}

// A little of the deck shows, as if seen from above, so that the board has its familiar outline.
fn cover_top(x: F64) -> F64 {
  toward_tip = max(0.0, x - hinge_x + 0.1) / (tip_x - hinge_x + 0.1)
  0.012 + 0.055 * (1.0 - toward_tip * toward_tip)
}

fn cover_between(nose: Bend, from: F64, to: F64, steps: Int) -> List<Vector> {
  xs = List.filled_by(steps + 1, i => from + (to - from) * F64(i) / F64(steps))
  xs.map(x => on_board(nose, x, cover_top(x))) + xs.reversed().map(x => on_board(nose, x, -0.015))
}

fn draw_cover(brush: Brush, nose: Bend) {
  whole = cover_between(nose, tail_x, tip_x, 2 * stripe_count)
  brush.shape(whole, "#fff6e5")
  width = (tip_x - tail_x) / F64(stripe_count)
  for stripe in 0..stripe_count by 2 {
    from = tail_x + F64(stripe) * width
    brush.shape(cover_between(nose, from, from + width, 2), "#ff7d6b")
  }

  edge = [tail_x + 0.008, hinge_x, tip_x - 0.008].map(x => on_board(nose, x, -0.006))
  brush.line(edge, "#1d334933", 0.018)
  brush.shape(whole, "transparent")
  brush.outline(line_width)
}

fn draw_eye(brush: Brush, nose: Bend, is_wincing: Bool) {
  for x in [0.665, 0.625] {
    center = on_board(nose, x, 0.035)
    brush.disc(center, 0.026, white)
    brush.outline(line_width)
    if is_wincing {
      brush.line([center + point(-0.012, 0.0), center + point(0.012, 0.0)], ink, line_width)
    } else {
      brush.disc(center + point(0.009, 0.0), 0.011, ink)
    }
  }
}

fn draw_strapped(brush: Brush, design: Design, item: Item) {
  fitting = design.fittings.get(item) else return
  part = item_part(design, item, fitting)
  strap = mount_of(design, fitting.spot).point
  brush.placed(part.center, part.heading.angle(), () => draw_item(brush, item))

  outward = (part.center - strap) / (part.center - strap).length()
  brush.line([strap, part.center + outward * (item.height / 2.0)], "#1d3349cc", 0.011)
}

fn draw_iron(brush: Brush, design: Design, slide: F64) {
  fitting = design.fittings.get(:iron) else return
  rest = item_part(design, :iron, fitting).center
  center = rest + point(slide, 0.0)
  anchor = point(max(rest.x - 0.42, tail_x - 0.09), 0.05)
  hook = point(center.x - 0.1, 0.05)
  coils = List.filled_by(17, i => {
    swing = if i == 0 or i == 16 { 0.0 } else if i % 2 == 0 { 0.02 } else { -0.02 }
    anchor + (hook - anchor) * (F64(i) / 16.0) + point(0.0, swing)
  })

  brush.line(coils, ink, line_width)
  draw_tube(brush, [anchor - point(0.0, 0.04), anchor + point(0.0, 0.03)], 0.008)
  brush.placed(center, draw: () => draw_item(brush, :iron))
}
