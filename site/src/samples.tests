// Helpers that several files' tests share.
import ./basket { Item }
import ./design { Bend, Design, Spot, Spread }

pub fn build(nose: Bend, fittings: [(Item, Spot)], legs: Spread = 0) -> Design {
  var design = Design()
  (design.nose, design.legs) = (nose, legs)
  for (item, spot) in fittings { expect design.attach(item, spot) }
  design
}
