// Reads a number and its unit back from a canvas's pixels. A claim can't name the browser's own
// calls, so this is what checks the last step of painting a label.
import test_tabs { BrowserTab }
import ../vector { Vector }

// The tab needs this many pixels across each CSS pixel, so that letters don't run together.
pub const sharpness = 2.0

// The tall letters, each stretched to fill 6 by 9 cells. They're rough, to suit any bold
// sans-serif.
const tall_letters = "0123456789N"

const shapes: List<Text> = [
  ".####. ####.. #####. #####. ...##. .####. ..###. ###### .####. .####. ##...#",
  "##..## ####.. #..### ...### ..###. .#.... .##... ...### ##..## ##..## ##...#",
  "##..## ..##.. ....## ....## ..###. ##.... ##.... ...##. ##..## ##..## ###..#",
  "##..## ..##.. ....## ...##. .#.##. #####. #####. ...##. .####. ##..## ###..#",
  "##..## ..##.. ...##. ..###. .#.##. ##.### ###.## ..##.. .####. ##..## #.##.#",
  "##..## ..##.. ..##.. ....## #..##. ....## ##..## ..##.. ##..## .##### #..###",
  "##..## ..##.. .##... ....## ###### ....## ##..## ..##.. ##..## ....## #..###",
  "##..## ..##.. ###... #..### ...##. #..### ##..## .##... ##..## ...##. #...##",
  ".####. ###### ###### #####. ...##. #####. .####. .##... .####. .###.. #...##",
]

// The pixels of one letter that have ink, as (column, row), and the box around them.
data Blot { pixels: List<(Int, Int)>, left: Int, right: Int, top: Int, bottom: Int }

// Reads the dark text in a box, without its spaces. It knows digits, "N", "m", ".", "-" and "°".
pub fn read_label(tab: BrowserTab, canvas: Str, center: Vector, size: Vector) -> Text {
  blots = find_blots(tab, canvas, center - size / 2.0, size)
  tallest = blots.max_by(blot => blot.bottom - blot.top) else return ""
  blots.map(blot => blot.letter(tallest)).join("")
}

fn find_blots(tab: BrowserTab, canvas: Str, corner: Vector, size: Vector) -> List<Blot> {
  rows = (size.y * sharpness).to_int_clamped()
  var blots = List<Blot>()
  for column in 0..(size.x * sharpness).to_int_clamped() {
    for row in 0..rows {
      at = corner + Vector { x: F64(column), y: F64(row) } / sharpness
      color = tab.color_at(canvas, at.x, at.y)
      if color.a < 150 or color.r > 140 { continue }

      // A blank column ends a letter.
      if (blots.last()?.right else -1) < column {
        blots.push(Blot { pixels: [], left: column, right: column, top: row, bottom: row })
      }

      edit blot = blots[blots.size - 1]
      blot.pixels.push((column, row))
      blot.right = column + 1
      blot.top = min(blot.top, row)
      blot.bottom = max(blot.bottom, row + 1)
    }
  }

  // What runs from the top of the box to its bottom is the edge of a card.
  blots.filter(blot => blot.bottom - blot.top < rows)
}

// A short letter is known by whether it reaches a tall one's top or its bottom.
fn Blot.letter(self, tall: Blot) -> Text {
  margin = (tall.bottom - tall.top) / 6
  match (@top <= tall.top + margin, @bottom >= tall.bottom - margin) {
    (true, false) => "°"
    (false, false) => "-"
    (false, true) => if @top > (tall.top + tall.bottom) / 2 { "." } else { "m" }
    (true, true) => {
      best = List.filled_by(tall_letters.size, i => i).min_by(i => @difference_from(i))
        else panic("there are no shapes")
      "{Char(tall_letters[best])}"
    }
  }
}

// How many of the box's pixels aren't as they are in that shape.
fn Blot.difference_from(self, shape: Int) -> Int {
  var count = 0
  for column in @left..@right {
    for row in @top..@bottom {
      across = ((column - @left) * 6 + 3) / (@right - @left)
      down = ((row - @top) * 9 + 4) / (@bottom - @top)
      if (shapes[down][shape * 7 + across] == '#') != @pixels.has((column, row)) { count += 1 }
    }
  }

  count
}
