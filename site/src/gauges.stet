// What the replay's three charts measure in each frame.
import ./voyage { Frame }

// Forces are in newtons and angles in degrees. Drag is negative when the water pushes from behind.
pub table Trace | label: Str | color: Literal {
  skimming      | "Skimming" | "#1a9850"
  buoyancy      | "Buoyancy" | "#2f6fd6"
  drag          | "Force"    | "#d8432f"
  pitch         | "Board"    | "#7d45c7"
  slope         | "Water"    | "#6fd3e8"
}

// A chart runs from `low` to `high` at every beach, so that two rides can be compared by eye. It
// has a line at zero, and another at `mark`.
pub table Gauge | label: Str | low: F64 | high: F64 | mark: F64 | unit: Str {
  lift          | "Lift"     | -30.0    | 130.0     | 100.0     | " N"
  drag          | "Drag"     | -20.0    | 65.0      | 50.0      | " N"
  balance       | "Balance"  | -50.0    | 30.0      | -30.0     | "°"
}

pub fn Gauge.traces(self) -> List<Trace> {
  match self {
    :lift => [:skimming, :buoyancy]
    :drag => [:drag]
    :balance => [:pitch, :slope]
  }
}

// How far down its chart a value is, from 0 to 1. One that's off the scale is at the edge.
pub fn Gauge.depth_of(self, value: F64) -> F64 {
  ((@high - value) / (@high - @low)).clamp(0.0, 1.0)
}

pub fn Trace.value(self, frame: Frame) -> F64 {
  match self {
    :skimming => frame.forces.lift.y
    :buoyancy => frame.forces.buoyancy.y
    :drag => -frame.forces.drag.x
    :pitch => frame.pose.degrees()
    :slope => frame.slope.to_degrees()
  }
}

pub fn Trace.reading(self, frame: Frame) -> Text {
  whole = @value(frame).round().to_int_clamped(-99_999, 99_999)
  match self {
    :pitch => frame.pose.trim()
    :slope if whole == 0 => "level"
    :slope => if whole < 0 { "{-whole}° downhill" } else { "{whole}° uphill" }
    :drag if whole < 0 => "{-whole} N forward"
    :drag if whole > 0 => "{whole} N backward"
    else => "{whole} N"
  }
}
