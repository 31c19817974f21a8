// The tries at one beach: which are kept, which is pinned, and which is a board's rival.
import json { Json }
import ./beaches { Beach }
import ./changes { is_same_board }
import ./design { Design }
import ./goals { wins }
import ./outing { Outing }
import ./verdict { Verdict }

const most_tries = 12

// `launch` counts the beach's launches up to this board's latest, and so gives the rows' order.
pub data Try { number: Int, launch: Int, design: Design, centimeters: Int, verdict: Verdict }
pub Try is Json

pub type Tries {
  kept: Map<Int, Try> = Map(),
  pub readonly pinned: Int? = none,
  last_number: Int = 0,
  launches: Int = 0,
}
  claim @kept.size <= 12 and @last_number >= 0
  claim every number, row in @kept {
    row.number == number and 1 <= number <= @last_number and row.launch <= @launches
  }
  claim if @pinned is some(number) { @kept.has(number) }
  // No board is listed twice.
  // allow(slow-guard): there are only twelve tries.
  claim every number, row in @kept {
    every other_number, other in @kept {
      number == other_number or not is_same_board(row.design, other.design)
    }
  }

pub Tries is Json

pub fn Tries.new() -> Tries { Tries {} }

// A best from before there were tries is try 1. It's ridden again, since no headline was saved.
pub fn Tries.from_best(beach: Beach, best: Design?) -> Tries {
  var tries = Tries()
  design = best else return tries
  outing = Outing(beach, design)
  tries.enter(beach, design, outing.voyage.centimeters(), outing.verdict)
  tries
}

pub fn Tries.newest_first(self) -> List<Try> {
  claim is_permutation(result, @kept.values())
  claim every i in 1..result.size { result[i - 1].launch >= result[i].launch }

  @kept.values().sorted_by(row => -row.launch)
}

fn Tries.number_of(self, design: Design) -> Int? {
  claim if result is some(number) {
    @kept.get(number) is some(row) and is_same_board(row.design, design)
  } else {
    every _, row in @kept { not is_same_board(row.design, design) }
  }

  for number, row in @kept {
    if is_same_board(row.design, design) { return number }
  }

  none
}

pub fn Tries.enter(edit self, beach: Beach, design: Design, centimeters: Int, verdict: Verdict) {
  claim @pinned == old @pinned and @launches == old @launches + 1

  // A board that's listed only moves to the top.
  claim every number, row in old @kept {
    if is_same_board(row.design, design) {
      identical(@kept.get(number), some(Try { ..row, launch: @launches }))
        and @kept.size == old @kept.size
        and @last_number == old @last_number
    }
  }

  // Any other gets the next number, and is listed on top with just what it did.
  spec is_new = every _, row in old @kept { not is_same_board(row.design, design) }
  claim if is_new {
    @last_number == old @last_number + 1
      and @kept.size == min(old @kept.size + 1, 12)
      and @kept.get(@last_number) is some(row)
      and identical(
        (row.launch, row.design, row.centimeters, row.verdict),
        (@launches, design, centimeters, verdict),
      )
  }

  // The other rows stay as they were, unless a new try finds the list full.
  claim every number, row in old @kept {
    is_same_board(row.design, design)
      or identical(@kept.get(number), some(row))
      or (is_new and old @kept.size == 12 and not @kept.has(number))
  }

  // The one that's dropped is the one launched longest ago, of those that aren't safe.
  claim every number, row in old @kept {
    if not @kept.has(number) {
      not is_safe(row, @kept, @pinned, beach) and every _, other in old @kept {
        other.launch >= row.launch or is_safe(other, @kept, @pinned, beach)
      }
    }
  }

  // Nobody loses their longest ride, or their longest that won the dare.
  claim every _, row in old @kept { is_made_up_for(row, @kept, beach) }

  @launches += 1
  if @number_of(design) is some(number) {
    @kept[number].launch = @launches
    return
  }

  @last_number += 1
  add(edit @kept, @pinned, beach, Try {
    number: @last_number,
    launch: @launches,
    design,
    centimeters,
    verdict,
  })
}

// Whether a try is kept that rode as far as this one, and one that won the dare too, if this did.
spec fn is_made_up_for(row: Try, kept: Map<Int, Try>, beach: Beach) -> Bool {
  (row.centimeters <= 0 or any _, other in kept { other.centimeters >= row.centimeters })
    and if row.wins_dare(beach) {
      any _, other in kept {
        other.wins_dare(beach) and other.centimeters >= row.centimeters
      }
    }
}

// Whether a try is the pinned one, the best, or the longest that wins the dare.
spec fn is_safe(row: Try, kept: Map<Int, Try>, pinned: Int?, beach: Beach) -> Bool {
  is_best = row.centimeters > 0 and every _, other in kept { not beats(other, row) }
  is_most_daring = row.wins_dare(beach)
    and every _, other in kept { not (other.wins_dare(beach) and beats(other, row)) }
  row.number == pinned or is_best or is_most_daring
}

spec fn beats(one: Try, other: Try) -> Bool {
  one.centimeters > other.centimeters
    or (one.centimeters == other.centimeters and one.number < other.number)
}

// Adds a try. If that's one too many, it drops the one launched longest ago that isn't safe.
fn add(edit kept: Map<Int, Try>, pinned: Int?, beach: Beach, added: Try) {
  kept[added.number] = added
  if kept.size > most_tries {
    _ = kept.swap_remove(next_to_go(kept, pinned, beach, added.number))
  }
}

fn next_to_go(kept: Map<Int, Try>, pinned: Int?, beach: Beach, added: Int) -> Int {
  spec is_keyed = every number, row in kept { row.number == number }
  claim if is_keyed {
    result != added
      and kept.get(result) is some(going)
      and not is_safe(going, kept, pinned, beach)
      and every number, row in kept {
        number == added or row.launch >= going.launch or is_safe(row, kept, pinned, beach)
      }
  }

  rows = kept.values()
  best = longest(rows.filter(row => row.centimeters > 0))
  daring = longest(rows.filter(row => row.wins_dare(beach)))
  spare = rows.filter(row => not [some(added), pinned, best, daring].has(row.number))
  spare.min_by(row => row.launch)?.number else panic("only four of thirteen tries have to stay")
}

// The number of the longest try, or of the earlier in a tie.
fn longest(rows: [Try]) -> Int? { rows.min_by(row => (-row.centimeters, row.number))?.number }

fn Try.wins_dare(self, beach: Beach) -> Bool { wins(beach, :dare, @design, @centimeters) }

// A tab goes on listing a try that its launch has dropped, until the result shows. If that try is
// pinned meanwhile, it's kept after all, and the next in line goes instead. One that this list
// never had is ignored.
pub fn Tries.pin(edit self, beach: Beach, row: Try) {
  // Pinning a board that's listed changes nothing else.
  claim every number, listed in old @kept {
    if is_same_board(listed.design, row.design) {
      identical(self, Tries { ..old self, pinned: number })
    }
  }

  // Pinning never loses the longest ride, or the longest that won the dare.
  claim every _, listed in old @kept { is_made_up_for(listed, @kept, beach) }

  if @number_of(row.design) is some(number) {
    @pinned = number
  } else if 1 <= row.number <= @last_number
      and row.launch <= @launches
      and not @kept.has(row.number) {
    @pinned = row.number
    add(edit @kept, @pinned, beach, row)
  }
}

pub fn Tries.unpin(edit self) {
  claim identical(self, Tries { ..old self, pinned: none })

  @pinned = none
}

// This list with a later one's pin, if it has that try.
pub fn Tries.pinned_like(self, later: Tries) -> Tries {
  Tries {
    ..self,
    pinned: if later.pinned is some(number) and @kept.has(number) { number } else { none },
  }
}

// The pinned try, or else the newest, leaving out the board's own.
pub fn Tries.rival(self, design: Design) -> Try? {
  claim if result is some(rival) {
    identical(@kept.get(rival.number), result) and not is_same_board(rival.design, design)
  }

  claim every number, row in @kept {
    if not is_same_board(row.design, design) {
      result is some(rival)
        and if number == @pinned {
          rival.number == number
        } else {
          rival.number == @pinned or rival.launch >= row.launch
        }
    }
  }

  others = @kept.values().filter(row => not is_same_board(row.design, design))
  others.first_where(row => row.number == @pinned) else others.max_by(row => row.launch)
}
