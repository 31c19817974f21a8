// The board that's being built.
import ./bath { Bath }
import ./craft { Craft }
import ./design { Bend, Design, Spread }

pub var design = Design.starter()

pub live craft = Craft(@design)

pub fn bend_nose(degrees: Bend) { @design.nose = degrees }

pub fn spread_legs(degrees: Spread) { @design.legs = degrees }
