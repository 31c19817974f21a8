// A canvas's pen, with the few strokes that every picture here is made of.
import browser
import math { tau }
import ../camera { Camera }
import ../vector { Vector }

pub const ink = "#1d3349"
pub const sunny = "#ffd93b"
pub const white = "#ffffff"

// `size` is in CSS pixels.
pub data Brush { pen: CanvasRenderingContext2D, size: Vector }

// Clears the canvas, and gives it as many pixels as it covers on the screen.
pub fn Brush.for_canvas(canvas: HTMLCanvasElement) -> Brush? {
  pen = try canvas.get_context("2d")
  size = Vector { x: F64(canvas.client_width), y: F64(canvas.client_height) }
  if size.x == 0.0 or size.y == 0.0 { return none }

  ratio = min(window.device_pixel_ratio, 2.0)
  (width, height) =
    ((size.x * ratio).to_int_clamped(1, 8000), (size.y * ratio).to_int_clamped(1, 8000))
  if canvas.width != width { canvas.width = width }
  if canvas.height != height { canvas.height = height }
  pen.set_transform(ratio, 0, 0, ratio, 0, 0)
  pen.clear_rect(0, 0, size.x, size.y)
  pen.line_cap = :round
  pen.line_join = :round
  Brush { pen, size }
}

// Paints the canvas on every frame. `paint` is also given the time, in seconds.
pub fn animate(canvas: HTMLCanvasElement, paint: fn(Brush, F64)) {
  loop {
    now = await Window.next_frame()
    if Brush.for_canvas(canvas) is some(brush) { paint(brush, now / 1000.0) }
  }
}

// Within `draw`, lengths are in meters and y runs up.
pub fn Brush.through(self, camera: Camera, draw: fn()) {
  @placed(camera.to_pixels(Vector {}), draw: () => {
    @pen.scale(camera.scale, -camera.scale)
    draw()
  })
}

pub fn Brush.placed(self, origin: Vector, angle: F64 = 0.0, draw: fn()) {
  @pen.save()
  @pen.translate(origin.x, origin.y)
  @pen.rotate(angle)
  draw()
  @pen.restore()
}

pub fn Brush.trace(self, points: [Vector]) {
  @pen.begin_path()
  for point in points { @pen.line_to(point.x, point.y) }
}

pub fn Brush.line(self, points: [Vector], color: Str, width: F64) {
  @trace(points)
  @pen.stroke_style = color
  @pen.line_width = width
  @pen.stroke()
}

pub fn Brush.dashed_line(self, points: [Vector], color: Str, width: F64) {
  @pen.set_line_dash([width * 2.0, width * 3.0])
  @line(points, color, width)
  @pen.set_line_dash(List<F64>())
}

pub fn Brush.shape(self, points: [Vector], color: Str) {
  @trace(points)
  @pen.close_path()
  @pen.fill_style = color
  @pen.fill()
}

pub fn Brush.box(self, x: F64, y: F64, width: F64, height: F64, color: Str) {
  @pen.fill_style = color
  @pen.fill_rect(x, y, width, height)
}

pub fn Brush.disc(self, center: Vector, radius: F64, color: Str) {
  @pen.begin_path()
  @pen.arc(center.x, center.y, radius, 0, tau)
  @pen.fill_style = color
  @pen.fill()
}

// Draws a line around the last shape or disc.
pub fn Brush.outline(self, width: F64, color: Str = ink) {
  @pen.stroke_style = color
  @pen.line_width = width
  @pen.stroke()
}

// A blend between two colors, from one y to another.
pub fn Brush.fade(self, from: F64, from_color: Str, to: F64, to_color: Str) -> CanvasGradient {
  gradient = @pen.create_linear_gradient(0, from, 0, to)
  gradient.add_color_stop(0, from_color)
  gradient.add_color_stop(1, to_color)
  gradient
}

// Text is centered on `at`. It would be upside down inside `through`.
pub fn Brush.label(self, text: Str, at: Vector, size: F64, color: Str = ink) {
  @pen.font = "700 {size}px ui-rounded, system-ui, sans-serif"
  @pen.text_align = :center
  @pen.text_baseline = :middle
  @pen.fill_style = color
  @pen.fill_text(text, at.x, at.y)
}

// A label on a rounded card.
pub fn Brush.tag(self, text: Str, at: Vector, size: F64, color: Str) {
  @pen.font = "700 {size}px ui-rounded, system-ui, sans-serif"
  width = @pen.measure_text(text).width + size
  @pen.begin_path()
  @pen.round_rect(at.x - width / 2.0, at.y - size * 0.8, width, size * 1.6, size * 0.4)
  @pen.fill_style = color
  @pen.fill()
  @outline(1.5)
  @label(text, at + Vector { y: 0.5 }, size)
}

pub fn point(x: F64, y: F64) -> Vector { Vector { x, y } }

// A number from 0 to 1 that looks random, but is the same each time that a frame is drawn.
pub fn scatter(seed: Int, salt: Int) -> F64 {
  ((F64(seed) * 12.9898 + F64(salt) * 78.233).sin() * 43758.5453).floor_mod(1.0)
}
