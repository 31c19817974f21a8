// Helpers that several files' tests share.
import ./basket { Item }
import ./design { Bend, Design, Spot, Spread, Spring, Tilt }

pub fn build(nose: Bend, fittings: [(Item, Spot)], legs: Spread = 0) -> Design {
  var design = Design()
  (design.nose, design.legs) = (nose, legs)
  for (item, spot) in fittings { expect design.attach(item, spot) }
  design
}

// What a test generates to get any design. A fitting that has no room is left off.
pub data Plan { nose: Bend, legs: Spread, spring: Spring, fittings: List<(Item, Spot, Tilt)> }

pub fn Plan.design(self) -> Design {
  var design = Design()
  (design.nose, design.legs, design.spring) = (@nose, @legs, @spring)
  for (item, spot, tilt) in @fittings {
    design.attach(item, spot)
    design.tilt(item, tilt)
  }

  design
}
