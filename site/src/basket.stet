// The odds and ends that left the laundry room with the board. There is one of each.

pub table Kind | label: Str | purpose: Str {
  float        | "Float"    | "It holds the board up, but only while it's in the water."
  tray         | "Tray"     | "It skims. The faster water passes it, the more it lifts."
  scoop        | "Scoop"    | "It catches water from behind, and so takes a push from the crest."
  weight       | "Weight"   | "Forward, it tips the board down the wave. Aft, it saves the nose."
}

// `liters` is the water that an item pushes aside when it's right under. `length` and `height` are
// in meters, as seen from the side.
pub table Item | label: Str | kind: Kind | kilograms: F64 | liters: F64 | length: F64
    | height: F64 {
  jug          | "Detergent jug"   | :float  | 0.2  | 5.0 | 0.28 | 0.17
  softener     | "Softener bottle" | :float  | 0.15 | 3.0 | 0.28 | 0.13
  lemonade     | "Lemonade bottle" | :float  | 0.05 | 2.0 | 0.3  | 0.1
  milk         | "Milk bottle"     | :float  | 0.05 | 2.0 | 0.24 | 0.11
  duck         | "Rubber duck"     | :float  | 0.1  | 1.0 | 0.15 | 0.13
  tea_tray     | "Tea tray"        | :tray   | 0.4  | 0.5 | 0.36 | 0.02
  baking_sheet | "Baking sheet"    | :tray   | 0.5  | 0.1 | 0.28 | 0.015
  dustpan      | "Dustpan"         | :scoop  | 0.2  | 0.2 | 0.24 | 0.1
  saucepan     | "Saucepan"        | :scoop  | 0.8  | 0.1 | 0.13 | 0.16
  iron         | "Sliding iron"    | :weight | 1.6  | 0.6 | 0.22 | 0.12
  brick        | "Doorstop brick"  | :weight | 2.5  | 1.2 | 0.2  | 0.07
  sock         | "Sock of coins"   | :weight | 1.0  | 0.2 | 0.16 | 0.08
}

pub fn Item.can_tilt(self) -> Bool { @kind is :tray | :scoop }
