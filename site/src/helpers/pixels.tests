// Where things are on each canvas, and what color is there.
import test_tabs { BrowserTab, TestColor, css, wait }
import ./playing { wind_to }
import ../art/chart { chart_point }
import ../art/sea_scene { sea_camera }
import ../bench { bench_camera }
import ../gauges { Gauge }
import ../outing { Outing }
import ../vector { Vector }

pub const iron_purple = (0x6c, 0x5c, 0xe0)

pub fn size_of(tab: BrowserTab, target: Str) -> Vector {
  box = tab.bounding_box(target)
  Vector { x: box.width, y: box.height }
}

pub fn rgb_at(tab: BrowserTab, canvas: Str, pixel: Vector) -> (Int, Int, Int) {
  color = tab.color_at(canvas, pixel.x, pixel.y)
  (color.r, color.g, color.b)
}

// A point on the bench is given in meters from the middle of the board.
pub fn bench_pixel(tab: BrowserTab, x: F64, y: F64) -> Vector {
  bench_camera(size_of(tab, css("#bench"))).to_pixels(Vector { x, y })
}

pub fn color_on_bench(tab: BrowserTab, x: F64, y: F64) -> (Int, Int, Int) {
  wait(50ms)
  rgb_at(tab, css("#bench"), bench_pixel(tab, x, y))
}

// The camera follows the outing that's being watched, so a place moves from frame to frame.
pub fn sea_pixel(tab: BrowserTab, watched: Outing, frame: Int, place: Vector) -> Vector {
  sea_camera(watched, F64(frame), size_of(tab, css("#sea"))).to_pixels(place)
}

// This winds the replay to the frame first.
pub fn color_in_sea(
  tab: BrowserTab,
  watched: Outing,
  frame: Int,
  place: Vector,
) -> (Int, Int, Int) {
  wind_to(tab, frame)
  rgb_at(tab, css("#sea"), sea_pixel(tab, watched, frame, place))
}

// The tape measure lies this share of the way down the sea's picture.
pub const tape_level = 0.285

// The place on the tape that's this many meters from where the wave was caught.
pub fn tape_pixel(tab: BrowserTab, watched: Outing, frame: Int, meters: F64) -> Vector {
  ride = watched.voyage.ride else panic("there was no ride")
  place = Vector { x: watched.frame(ride.first).pose.middle.x + meters }
  Vector { x: sea_pixel(tab, watched, frame, place).x, y: size_of(tab, css("#sea")).y * tape_level }
}

pub fn chart_of(gauge: Gauge) -> Text { css("#chart-{gauge.name}") }

// Where a value belongs for this frame, on a chart that's as long as the watched replay.
pub fn chart_pixel(
  tab: BrowserTab,
  watched: Outing,
  gauge: Gauge,
  frame: Int,
  value: F64,
) -> Vector {
  chart_point(size_of(tab, chart_of(gauge)), gauge, F64(frame) / F64(watched.last_frame()), value)
}

pub fn color_on_chart(
  tab: BrowserTab,
  watched: Outing,
  gauge: Gauge,
  frame: Int,
  value: F64,
) -> TestColor {
  pixel = chart_pixel(tab, watched, gauge, frame, value)
  tab.color_at(chart_of(gauge), pixel.x, pixel.y)
}
