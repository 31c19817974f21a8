// Each beach has three clothes pegs to win: two for distance, and one for a dare.
import ./basket { Item }
import ./beaches { Beach }
import ./design { Design }

pub type Peg = ride | long_ride | dare

pub table meters_for(beach: Beach, peg: Peg) -> Int {
  :cove      | :ride      => 15
  :cove      | :long_ride => 45
  :cove      | :dare      => 35
  :suds      | :ride      => 15
  :suds      | :long_ride => 42
  :suds      | :dare      => 35
  :washboard | :ride      => 15
  :washboard | :long_ride => 42
  :washboard | :dare      => 30
  :mangle    | :ride      => 20
  :mangle    | :long_ride => 55
  :mangle    | :dare      => 45
  :rinse     | :ride      => 30
  :rinse     | :long_ride => 65
  :rinse     | :dare      => 50
}

table dare_words(beach: Beach) -> Str {
  :cove      => "with all three weights aboard"
  :suds      => "without the jug or the softener"
  :washboard => "with the legs open 25° or more"
  :mangle    => "without bending the nose up"
  :rinse     => "with the whole basket aboard"
}

fn takes_dare(beach: Beach, design: Design) -> Bool {
  match beach {
    :cove => design.has(:iron) and design.has(:brick) and design.has(:sock)
    :suds => not design.has(:jug) and not design.has(:softener)
    :washboard => design.legs >= 25
    :mangle => design.nose <= 0
    :rinse => Item.all.all(item => design.has(item))
  }
}

pub fn describe(beach: Beach, peg: Peg) -> Text {
  distance = "Ride {meters_for(beach, peg)} m"
  if peg == :dare { "{distance} {dare_words(beach)}" } else { distance }
}

pub fn wins(beach: Beach, peg: Peg, design: Design, centimeters: Int) -> Bool {
  // No peg is won without a ride.
  claim if result { centimeters > 0 }

  centimeters >= meters_for(beach, peg) * 100 and (peg != :dare or takes_dare(beach, design))
}

// A distance is rounded down, so that a ride never looks long enough for a peg that it missed.
pub fn meters_text(centimeters: Int) -> Text {
  tenths = max(centimeters, 0) / 10
  "{tenths / 10}.{tenths % 10} m"
}
