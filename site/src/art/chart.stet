// One gauge over the whole voyage, with time running across. It's drawn in pixels.
import ./brush { Brush, ink, point, white }
import ../gauges { Gauge, Trace }
import ../outing { Outing }
import ../ride { standing }
import ../vector { Vector }

// The margin at the sides is half of a slider's thumb, so that a chart lines up with the one above.
const margin = Vector { x: 8.0, y: 3.0 }

// The opacity of a rival's lines, as the last two digits of a color.
const faint = "59"

pub fn chart_point(size: Vector, gauge: Gauge, share_of_time: F64, value: F64) -> Vector {
  inner = size - margin * 2.0
  margin + point(inner.x * share_of_time, inner.y * gauge.depth_of(value))
}

// Time runs to the right, and larger values are higher up.
expect chart_point(Vector { x: 116.0, y: 86.0 }, :balance, 0.25, 10.0)
  == Vector { x: 33.0, y: 23.0 }

// How far through the voyage a place on the chart is.
pub fn share_of_time_at(x: F64, width: F64) -> F64 { (x - margin.x) / (width - 2.0 * margin.x) }

data Plot { brush: Brush, gauge: Gauge, last_frame: Int }

fn Plot.at(self, frame: Int, value: F64) -> Vector {
  chart_point(@brush.size, @gauge, F64(frame) / F64(max(@last_frame, 1)), value)
}

// A line goes as far as has been seen, unless its own replay ends sooner.
fn Plot.points(self, trace: Trace, outing: Outing, seen: Int) -> List<Vector> {
  List.filled_by(
    min(seen, outing.last_frame()) + 1,
    number => @at(number, trace.value(outing.frame(number))),
  )
}

// Only the frames up to `seen` are drawn, so that the chart doesn't give the ending away.
pub fn draw_chart(
  brush: Brush,
  gauge: Gauge,
  outing: Outing,
  rival: Outing?,
  frame: Int,
  seen: Int,
) {
  plot = Plot { brush, gauge, last_frame: outing.last_frame() }
  plot.shade("#fff1b3", seen, number => outing.is_riding(number))
  plot.shade("#ffd9d2", seen, number => standing(outing.frame(number).sighting) == :nose_buried)

  // The board often lies along the water, so the water is a broad band that shows on both sides.
  if gauge.traces().has(:slope) {
    brush.line(plot.points(:slope, outing, seen), Trace.slope.color, 7.0)
  }

  plot.draw_scale()
  lines = gauge.traces().filter(trace => trace != :slope)
  if rival is some(other) {
    for trace in lines {
      brush.line(plot.points(trace, other, seen), "{trace.color}{faint}", 2.0)
    }
  }

  for trace in lines.reversed() {
    brush.line(plot.points(trace, outing, seen), trace.color, 2.0)
  }

  cursor = plot.at(frame, 0.0).x
  brush.line([point(cursor, 0.0), point(cursor, brush.size.y)], ink, 1.0)
  for trace in lines {
    brush.disc(plot.at(frame, trace.value(outing.frame(frame))), 4.0, trace.color)
    brush.outline(1.5, white)
  }
}

// Colors each run of frames that passes the test.
fn Plot.shade(self, color: Str, seen: Int, passes: fn(Int) -> Bool) {
  var run_start: Int? = none
  for number in 0..=seen + 1 {
    if number <= seen and passes(number) {
      run_start = run_start else number
    } else if run_start.take() is some(first) {
      left = @at(first, 0.0).x
      @brush.box(left, 0.0, max(@at(number - 1, 0.0).x - left, 1.0), @brush.size.y, color)
    }
  }
}

// Whether a label gives this value, and is just above the height at which the chart plots it.
spec fn Plot.is_label_for(self, value: F64, text: Str, y: F64) -> Bool {
  text == "{value}{@gauge.unit}" and identical(y, @at(@last_frame, value).y - 6.0)
}

fn Plot.draw_scale(self) {
  claim before Brush.label(_, text, place, _, _) {
    @is_label_for(0.0, text, place.y) or @is_label_for(@gauge.mark, text, place.y)
  }

  for (value, color) in [(0.0, "#1d334966"), (@gauge.mark, "#1d334922")] {
    @brush.line([@at(0, value), @at(@last_frame, value)], color, 1.0)
    @brush.label(
      "{value}{@gauge.unit}",
      @at(@last_frame, value) - point(16.0, 6.0),
      10.0,
      "#5b6b78",
    )
  }
}
