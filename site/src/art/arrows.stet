// The water's forces, as arrows from the point where the craft balances. They're in meters.
import ./brush { Brush, ink, point, white }
import ../forces { Forces }
import ../gauges { Trace }
import ../vector { Vector }

const meters_a_newton = 0.011
const longest_arrow = 1.4
const head_length = 0.09

pub fn draw_forces(brush: Brush, origin: Vector, forces: Forces) {
  draw_arrow(brush, origin, forces.buoyancy, Trace.buoyancy.color)
  draw_arrow(brush, origin, forces.lift, Trace.skimming.color)
  draw_arrow(brush, origin, forces.drag, Trace.drag.color)
  brush.disc(origin, 0.028, white)
  brush.outline(0.012, ink)
}

fn draw_arrow(brush: Brush, origin: Vector, force: Vector, color: Str) {
  length = min(force.length() * meters_a_newton, longest_arrow)
  if length < head_length / 2.0 { return }

  neck = max(length - head_length, 0.0)
  side = [point(0.0, 0.013), point(neck, 0.013), point(neck, 0.045)]
  brush.placed(origin, force.angle(), () => {
    brush.shape(side + [point(length, 0.0)] + side.reversed().map(it => point(it.x, -it.y)), color)
    brush.outline(0.007, white)
  })
}
