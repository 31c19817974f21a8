// Each beach has three clothes pegs to win: two for distance, and one for a dare.
import ./basket { Item }
import ./beaches { Beach }
import ./design { Design }

pub type Peg = ride | long_ride | dare

pub table meters_for(beach: Beach, peg: Peg) -> Int {
  :cove      | :ride      => 15
  :cove      | :long_ride => 45
  :cove      | :dare      => 35
  :suds      | :ride      => 15
  :suds      | :long_ride => 42
  :suds      | :dare      => 35
  :washboard | :ride      => 15
  :washboard | :long_ride => 42
  :washboard | :dare      => 30
  :mangle    | :ride      => 20
  :mangle    | :long_ride => 55
  :mangle    | :dare      => 45
  :rinse     | :ride      => 30
  :rinse     | :long_ride => 65
  :rinse     | :dare      => 50
}

// The long ride is the longest, and a dare is never won before the first peg.
claim every beach: Beach {
  0 < meters_for(beach, :ride) < meters_for(beach, :dare) < meters_for(beach, :long_ride)
}

table dare_words(beach: Beach) -> Str {
  :cove      => "with all three weights aboard"
  :suds      => "without the jug or the softener"
  :washboard => "with the legs open 25° or more"
  :mangle    => "without bending the nose up"
  :rinse     => "with the whole basket aboard"
}

fn takes_dare(beach: Beach, design: Design) -> Bool {
  match beach {
    :cove => design.has(:iron) and design.has(:brick) and design.has(:sock)
    :suds => not design.has(:jug) and not design.has(:softener)
    :washboard => design.legs >= 25
    :mangle => design.nose <= 0
    :rinse => Item.all.all(item => design.has(item))
  }
}

// What each dare's words ask for.
spec fn is_as_dared(beach: Beach, design: Design) -> Bool {
  aboard = design.fittings
  match beach {
    :cove => every item: Item {
      if item.kind == :weight { aboard.has(item) }
    }
    :suds => every item, _ in aboard { item != :jug and item != :softener }
    :washboard => design.legs > 24
    :mangle => design.nose < 1
    :rinse => every item: Item { aboard.has(item) }
  }
}

pub fn describe(beach: Beach, peg: Peg) -> Text {
  distance = "Ride {meters_for(beach, peg)} m"
  if peg == :dare { "{distance} {dare_words(beach)}" } else { distance }
}

pub fn wins(beach: Beach, peg: Peg, design: Design, centimeters: Int) -> Bool {
  // No peg is won without a ride.
  claim if result { centimeters > 0 }

  // A peg goes to every ride that covers its distance, on a board that's as its dare asks.
  spec is_far_enough = centimeters / 100 >= meters_for(beach, peg)
  claim result == (is_far_enough and (peg != :dare or is_as_dared(beach, design)))

  centimeters >= meters_for(beach, peg) * 100 and (peg != :dare or takes_dare(beach, design))
}

// A distance is rounded down, so that a ride never looks long enough for a peg that it missed.
pub fn meters_text(centimeters: Int) -> Text {
  claim if centimeters >= 0 { result == "{centimeters / 100}.{centimeters % 100 / 10} m" }

  tenths = max(centimeters, 0) / 10
  "{tenths / 10}.{tenths % 10} m"
}
