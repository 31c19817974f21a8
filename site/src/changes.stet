// What differs between two boards, and the words for it.
import ./basket { Item }
import ./design { Bend, Design, Spread, Spring, Tilt }

pub type Change =
  | nose(from: Bend, to: Bend)
  | legs(from: Spread, to: Spread)
  | added(Item)
  | taken_off(Item)
  | moved(Item)
  | tilt(item: Item, from: Tilt, to: Tilt)
  | spring(from: Spring, to: Spring)

// The spring doesn't count while the iron is in the basket.
pub fn is_same_board(one: Design, other: Design) -> Bool {
  one.nose == other.nose
    and one.legs == other.legs
    and Item.all.all(item => one.fittings.get(item) == other.fittings.get(item))
    and (one.spring == other.spring or not one.has(:iron))
}

// Whether this is something that has really changed from one board to the other.
spec fn is_true(change: Change, before: Design, after: Design) -> Bool {
  (was, now) = (before.fittings, after.fittings)
  match change {
    :nose(from, to) => from != to and from == before.nose and to == after.nose
    :legs(from, to) => from != to and from == before.legs and to == after.legs
    :added(item) => now.has(item) and not was.has(item)
    :taken_off(item) => was.has(item) and not now.has(item)
    :moved(item) => was.has(item) and now.has(item) and was.get(item)?.spot != now.get(item)?.spot
    :tilt(item, from, to) =>
      from != to and was.get(item)?.tilt == from and now.get(item)?.tilt == to
    :spring(from, to) => from != to
      and from == before.spring
      and to == after.spring
      and was.has(:iron)
      and now.has(:iron)
  }
}

// The nose comes first, then the legs, and then things in the basket's order.
pub fn changes(before: Design, after: Design) -> List<Change> {
  // Everything that differs is named, and nothing else.
  claim every change: Change { result.has(change) == is_true(change, before, after) }

  // Two boards that are different tries never look alike, and the same try never looks changed.
  claim result.is_empty() == is_same_board(before, after)

  var found = List<Change>()
  if before.nose != after.nose { found.push(:nose(before.nose, after.nose)) }
  if before.legs != after.legs { found.push(:legs(before.legs, after.legs)) }
  for at, item in Item.all {
    invariant every change: Change {
      is_reached = if thing_in(change) is some(thing) { Item.all[..at].has(thing) }
      found.has(change) == (is_reached and is_true(change, before, after))
    }

    found.extend(changes_to(item, before, after))
  }

  found
}

spec fn thing_in(change: Change) -> Item? {
  match change {
    :nose(_, _) | :legs(_, _) => none
    :added(item) | :taken_off(item) | :moved(item) | :tilt(item, _, _) => item
    :spring(_, _) => Item.iron
  }
}

fn changes_to(item: Item, before: Design, after: Design) -> List<Change> {
  claim every change: Change {
    result.has(change) == (thing_in(change) == item and is_true(change, before, after))
  }

  match (before.fittings.get(item), after.fittings.get(item)) {
    (none, none) => []
    (none, some(_)) => [:added(item)]
    (some(_), none) => [:taken_off(item)]
    (some(was), some(now)) => {
      var found = List<Change>()
      if was.spot != now.spot { found.push(:moved(item)) }
      if was.tilt != now.tilt { found.push(:tilt(item, was.tilt, now.tilt)) }
      if item == :iron and before.spring != after.spring {
        found.push(:spring(before.spring, after.spring))
      }

      found
    }
  }
}

pub fn Change.words(self) -> Text {
  match self {
    :nose(from, to) => "Nose {from}° → {to}°"
    :legs(from, to) => "Legs {from}° → {to}°"
    :added(item) => "{item.label} added"
    :taken_off(item) => "{item.label} taken off"
    :moved(item) => "{item.label} moved"
    :tilt(item, from, to) => "{item.label} tilt {from}° → {to}°"
    :spring(from, to) => "Spring {from.name} → {to.name}"
  }
}
