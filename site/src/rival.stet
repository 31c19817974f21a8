// A try that's ridden again beside another board, and how the two compare.
import ./beaches { Beach }
import ./goals { meters_text }
import ./outing { Outing }
import ./tries { Try }

pub data Rival { number: Int, outing: Outing }

pub fn Rival.new(beach: Beach, row: Try) -> Rival {
  // It's the try's own board, launched by itself.
  claim result.number == row.number
  claim last Outing.new(place, board) returned ridden
    and identical((place, board, ridden), (beach, row.design, result.outing))

  Rival { number: row.number, outing: Outing(beach, row.design) }
}

// The ghost is there up to the last frame of its own replay.
pub fn Rival.has_finished(self, frame: Int) -> Bool { frame > @outing.last_frame() }

// Where the rival is in this frame, as seen from the other board.
pub fn Rival.label(self, other: Outing, frame: Int) -> Text {
  if @has_finished(frame) { return "Try {@number} has finished" }
  meters = @outing.frame(frame).pose.middle.x - other.frame(frame).pose.middle.x
  lead = (meters * 100.0).trunc().to_int() else panic("the craft's motion has blown up")
  "Try {@number}: {lead_text(lead)}"
}

fn lead_text(centimeters: Int) -> Text {
  spec gap = centimeters.abs()
  claim if gap < 10 { result == "level" }
  claim if centimeters >= 10 { result == "{gap / 100}.{gap % 100 / 10} m ahead" }
  claim if centimeters <= -10 { result == "{gap / 100}.{gap % 100 / 10} m behind" }

  if centimeters.abs() < 10 { return "level" }
  "{meters_text(centimeters.abs())} {if centimeters > 0 { "ahead" } else { "behind" }}"
}

expect [-199, -10, -9, 9, 10].map(lead_text)
  == ["1.9 m behind", "0.1 m behind", "level", "level", "0.1 m ahead"]

// The distances are subtracted as they're shown, so that the sum looks right on the page.
pub fn margin_text(centimeters: Int, number: Int, rival_centimeters: Int) -> Text {
  spec shown = centimeters - centimeters % 10
  spec rival_shown = rival_centimeters - rival_centimeters % 10
  spec gap = (shown - rival_shown).abs()
  claim if centimeters >= 0 and rival_centimeters >= 0 {
    result
      == if shown > rival_shown {
        "{gap / 100}.{gap % 100 / 10} m further than try {number}"
      } else if shown < rival_shown {
        "{gap / 100}.{gap % 100 / 10} m shorter than try {number}"
      } else {
        "The same distance as try {number}"
      }
  }

  tenths = centimeters / 10 - rival_centimeters / 10
  if tenths == 0 { return "The same distance as try {number}" }
  way = if tenths > 0 { "further" } else { "shorter" }
  "{meters_text(tenths.abs() * 10)} {way} than try {number}"
}

expect margin_text(3289, 2, 3510) == "2.3 m shorter than try 2"
expect margin_text(570, 4, 569) == "0.1 m further than try 4"
expect margin_text(579, 1, 570) == "The same distance as try 1"
