// The best ride at each beach, and the pegs that have been won.
import json { Json }
import ./beaches { Beach }
import ./design { Design }
import ./goals { Peg, wins }

pub data Best { centimeters: Int, design: Design }
pub Best is Json

data Trophy { beach: Beach, peg: Peg }
Trophy is Json

pub type Logbook { bests: Map<Beach, Best> = Map(), trophies: List<Trophy> = [] }
pub Logbook is Json

pub fn Logbook.new() -> Logbook { Logbook {} }

pub fn Logbook.best(self, beach: Beach) -> Best? { @bests.get(beach) }

pub fn Logbook.longest(self, beach: Beach) -> Int { @bests.get(beach)?.centimeters else 0 }

pub fn Logbook.has_won(self, beach: Beach, peg: Peg) -> Bool {
  @trophies.has(Trophy { beach, peg })
}

pub fn Logbook.enter(edit self, beach: Beach, design: Design, centimeters: Int) {
  claim @longest(beach) == max(old @longest(beach), centimeters)
  claim every other: Beach { other == beach or @longest(other) == old @longest(other) }

  // A best distance is kept with the board that rode it, and a tie leaves the earlier board.
  claim every place: Beach {
    if place == beach and centimeters > old @longest(beach) {
      identical(@best(place), some(Best { centimeters, design }))
    } else {
      identical(@best(place), old @best(place))
    }
  }

  // A peg is never taken away, and is given only for a ride that earns it.
  claim every place: Beach {
    every peg: Peg {
      @has_won(place, peg)
        == (old @has_won(place, peg) or (place == beach and wins(beach, peg, design, centimeters)))
    }
  }

  if centimeters > @longest(beach) { @bests[beach] = Best { centimeters, design } }
  for peg in Peg.all {
    if wins(beach, peg, design, centimeters) and not @has_won(beach, peg) {
      @trophies.push(Trophy { beach, peg })
    }
  }
}
