// Converts between meters, where y runs up, and a canvas's CSS pixels, where it runs down.
import ./vector { Vector }

// `center` is the point in the middle of the canvas, and `scale` is in pixels a meter.
pub data Camera { center: Vector, scale: F64, size: Vector }

// The closest view that shows at least `span` meters across and up.
pub fn Camera.fitting(center: Vector, span: Vector, size: Vector) -> Camera {
  Camera { center, scale: min(size.x / span.x, size.y / span.y), size }
}

pub fn Camera.to_pixels(self, point: Vector) -> Vector {
  offset = (point - @center) * @scale
  Vector { x: @size.x / 2.0 + offset.x, y: @size.y / 2.0 - offset.y }
}

pub fn Camera.to_meters(self, pixel: Vector) -> Vector {
  @center + Vector { x: pixel.x - @size.x / 2.0, y: @size.y / 2.0 - pixel.y } / @scale
}

pub fn Camera.left(self) -> F64 { @center.x - @size.x / 2.0 / @scale }
pub fn Camera.right(self) -> F64 { @center.x + @size.x / 2.0 / @scale }
pub fn Camera.top(self) -> F64 { @center.y + @size.y / 2.0 / @scale }
pub fn Camera.bottom(self) -> F64 { @center.y - @size.y / 2.0 / @scale }

const sample =
  Camera.fitting(Vector { x: 1.0 }, Vector { x: 4.0, y: 1.0 }, Vector { x: 400.0, y: 200.0 })

expect sample.to_pixels(Vector { x: 2.0, y: 0.5 }) == Vector { x: 300.0, y: 50.0 }
expect sample.to_meters(Vector { x: 300.0, y: 50.0 }) == Vector { x: 2.0, y: 0.5 }
expect (sample.left(), sample.right(), sample.bottom(), sample.top()) == (-1.0, 3.0, -1.0, 1.0)
