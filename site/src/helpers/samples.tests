// Boards, links and a sea for tests to start from.
import ../basket { Item }
import ../board_code
import ../design { Bend, Design, Spot, Spread, Spring, Tilt }
import ../sea { Mark, Surf }

pub fn build(nose: Bend, fittings: [(Item, Spot)], legs: Spread = 0) -> Design {
  var design = Design()
  (design.nose, design.legs) = (nose, legs)
  for (item, spot) in fittings { expect design.attach(item, spot) }
  design
}

// What a test generates to get any design. A fitting that has no room is left off.
pub data Plan { nose: Bend, legs: Spread, spring: Spring, fittings: List<(Item, Spot, Tilt)> }

pub fn Plan.design(self) -> Design {
  var design = Design()
  (design.nose, design.legs, design.spring) = (@nose, @legs, @spring)
  for (item, spot, tilt) in @fittings {
    design.attach(item, spot)
    design.tilt(item, tilt)
  }

  design
}

pub fn starter_with_nose(nose: Bend) -> Design {
  var design = Design.starter()
  design.nose = nose
  design
}

pub fn decoded(code: Str) -> Design { board_code.decode(code) else panic("the code is wrong") }

// The whole basket, with each thing this many straps along, and all else set by that too.
pub fn laden_code(shift: Int, spring: Str) -> Text {
  names = "iron jug softener lemonade milk duck brick sock tea_tray baking_sheet dustpan saucepan"
  var code = "{shift - 10}~{shift + 39}~{spring}"
  for i, name in names.split(' ').list() {
    code.add("~{name}.{i + shift}.{if i >= 8 { shift - 20 } else { 0 }}")
  }

  code
}

pub const duck_link = "/?beach=cove&board=5~5~lively~duck.1.0"

// This is the starter, at Long Rinse.
pub const rinse_link = "/?beach=rinse&board=0~20~lively~jug.11.0~lemonade.16.0~iron.3.0"

// At Laundry Cove, the first of these wins the dare, and the second the long ride.
pub const daring_link =
  "/?beach=cove&board=11~0~lively~jug.13.0~softener.1.0~iron.2.0~brick.19.0~sock.0.0"

pub const long_link =
  "/?beach=cove&board=25~0~lively~jug.2.0~milk.17.0~duck.3.0~tea_tray.11.0~baking_sheet.14.0"

pub const sample_surf = Surf {
  speed: 4.0,
  heights: [1.0, 0.5],
  face_length: 3.0,
  push: 0.5,
  marks: [Mark { x: 10.0, share: 1.0 }, Mark { x: 30.0, share: 0.0 }],
  shore: 40.0,
}
