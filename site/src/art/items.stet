// The basket's things. Each is drawn in centimeters about its center, with y down as in SVG.
import browser
import ../camera { Camera }
import ../vector { Vector }
import ./brush { Brush, ink, white }
import ../basket { Item }

data Layer { path: Text, color: Text, is_outlined: Bool = true }

fn solid(color: Str, path: Str) -> Layer { Layer { path, color } }

fn detail(color: Str, path: Str) -> Layer { Layer { path, color, is_outlined: false } }

fn layers(item: Item) -> List<Layer> {
  match item {
    :jug => [
      solid("#2f6fd6", "M10-3h4.5v7H10z"),
      solid("#ff8a3d", "M-14-5q0-3.5 4-3.5H3q5 0 8 5v8q-2 4-7 4h-14q-4 0-4-3.5z"),
      solid("#ffe9d2", "M0-6h3.5q2.5 .5 3.5 3H0z"),
      detail(white, "M-11-4h8v9h-8z"),
      detail("#2f6fd6", "M-7-2l2.4 2.5L-7 3L-9.4 .5z"),
    ]
    :softener => [
      solid("#7d55c7", "M9-3.5h5v7H9z"),
      solid("#f7a8d0", "M-14-3q0-3.5 4-3.5h8q6 0 12 4v5q-6 4-12 4h-8q-4 0-4-3.5z"),
      detail(white, "M-10 0a5.5 3.5 0 1 0 11 0a5.5 3.5 0 1 0-11 0"),
      detail("#7d55c7", "M-6.3 0a1.8 1.8 0 1 0 3.6 0a1.8 1.8 0 1 0-3.6 0"),
    ]
    :lemonade => [
      solid("#f6d32d", "M12-2h3v4h-3z"),
      solid("#8fdc7a", "M-13-5H4q5 0 8 3.5v3Q9 5 4 5h-17q-3-2-1-5q-2-3 1-5z"),
      solid("#fff27a", "M-8-5H2V5H-8z"),
      detail("#f0a91c", "M-6 0q3-4 6 0q-3 4-6 0"),
    ]
    :milk => [
      solid("#e5484d", "M9-2.5h3v5H9z"),
      solid("#fbfdff", "M-12-4q0-1.5 2-1.5H3l6 3v5l-6 3h-13q-2 0-2-1.5z"),
      detail("#5aa9e6", "M-9-3h7v6h-7z"),
    ]
    :duck => [
      solid("#ff7b2e", "M6-4l3.5 1.2L6-1.2z"),
      solid("#ffd93b", "M-8-2q3 3 7.5 1.3a3.9 3.9 0 1 1 5.5 .4q4 6.8-5 6.8t-8-8.5z"),
      detail("#f0b21c", "M-4.5 2q3-1 6 0q-2 4-6 0"),
      detail(ink, "M3.3-4a.8 .8 0 1 0 1.6 0a.8 .8 0 1 0-1.6 0"),
    ]
    :tea_tray => [
      solid("#d8453e", "M-18-2h36l-2.5 3.5h-31z"),
      detail("#ffd98a", "M-12-.9h4v1.3h-4zM-2-.9h4v1.3h-4zM8-.9h4v1.3H8z"),
    ]
    :baking_sheet => [
      solid("#aab7c4", "M-14-1.7h28l-1 2.9h-26z"),
      detail(white, "M-10-.7h9v.8h-9z"),
    ]
    :dustpan => [
      solid("#1fa39a", "M2-2.5h9q2 1.4 0 2.8H2z"),
      solid("#35c9bd", "M-12 5l6-10H1q3 0 3 3v4q0 3-3 3z"),
      detail("#137a73", "M-10.5 4.3l5-8.5h2l-3 8.5z"),
    ]
    :saucepan => [
      solid(ink, "M-5.5-7v-7h2v7z"),
      solid("#d98a55", "M-6-7.5H3q3.5 0 3.5 3.5v8q0 3.5-3.5 3.5h-9z"),
      solid("#7a4526", "M-7.5 0a1.8 8 0 1 0 3.6 0a1.8 8 0 1 0-3.6 0"),
    ]
    :iron => [
      solid("#6c5ce0", "M-10.5 4l1.5-8q.5-2 3-2h6Q8-5 11 4z"),
      solid("#eef0ff", "M-6.5-3.5H0q3 .5 4.5 3H-7z"),
      solid("#d5dde5", "M-11 3.7h22.5l-1 2.3H-11z"),
      detail("#ff6b6b", "M-4 1.6a1 1 0 1 0 2 0a1 1 0 1 0-2 0"),
    ]
    :brick => [
      solid("#b9573e", "M-10-3.5h20v7h-20z"),
      detail("#8a3a28", "M-7-1h3v2h-3zM-1.5-1h3v2h-3zM4-1h3v2H4z"),
    ]
    :sock => [
      solid("#f2f0e6", "M-9-3.5h4l1 1Q-1-4 3-4q5.5 0 5.5 4T3 4Q-2 4-4 .5l-1 1h-4z"),
      detail("#e5484d", "M-8-3.2h1.3v4.4H-8zM-1-3.3h1.8v6.7L-1 2.8zM5-3.4q3.2 1 3.2 3.4T5 3.4z"),
    ]
  }
}

// Draws an item at the origin of a picture that's in meters.
pub fn draw_item(brush: Brush, item: Item) {
  pen = brush.pen
  pen.save()
  pen.scale(0.01, -0.01)
  pen.stroke_style = ink
  pen.line_width = 0.7
  for layer in layers(item) {
    path = Path2D(layer.path)
    pen.fill_style = layer.color
    pen.fill(path, :nonzero)
    if layer.is_outlined { pen.stroke(path) }
  }

  pen.restore()
}

// Fills a small canvas with one item.
pub fn draw_icon(canvas: HTMLCanvasElement, item: Item) {
  brush = Brush.for_canvas(canvas) else return
  span = Vector { x: max(item.length + 0.03, 0.24), y: max(item.height + 0.03, 0.16) }
  camera = if item == :saucepan {
    // Its handle sticks up.
    Camera.fitting(Vector { y: 0.03 }, Vector { x: 0.24, y: 0.24 }, brush.size)
  } else {
    Camera.fitting(Vector {}, span, brush.size)
  }

  brush.through(camera, () => draw_item(brush, item))
}
