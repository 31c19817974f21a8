// What differs between two boards, the words for it, and how to take one difference back.
import ./basket { Item }
import ./design { Bend, Design, Fitting, Spot, Spread, Spring, Tilt }

pub type Change =
  | nose(from: Bend, to: Bend)
  | legs(from: Spread, to: Spread)
  | added(Item)
  | taken_off(Item)
  | moved(Item)
  | tilt(item: Item, from: Tilt, to: Tilt)
  | spring(from: Spring, to: Spring)

// The spring doesn't count while the iron is in the basket.
pub fn is_same_board(one: Design, other: Design) -> Bool {
  one.nose == other.nose
    and one.legs == other.legs
    and Item.all.all(item => one.fittings.get(item) == other.fittings.get(item))
    and (one.spring == other.spring or not one.has(:iron))
}

// Whether this is something that has really changed from one board to the other.
spec fn is_true(change: Change, before: Design, after: Design) -> Bool {
  (was, now) = (before.fittings, after.fittings)
  match change {
    :nose(from, to) => from != to and from == before.nose and to == after.nose
    :legs(from, to) => from != to and from == before.legs and to == after.legs
    :added(item) => now.has(item) and not was.has(item)
    :taken_off(item) => was.has(item) and not now.has(item)
    :moved(item) => was.has(item) and now.has(item) and was.get(item)?.spot != now.get(item)?.spot
    :tilt(item, from, to) =>
      from != to and was.get(item)?.tilt == from and now.get(item)?.tilt == to
    :spring(from, to) => from != to
      and from == before.spring
      and to == after.spring
      and was.has(:iron)
      and now.has(:iron)
  }
}

// The nose comes first, then the legs, and then things in the basket's order.
pub fn changes(before: Design, after: Design) -> List<Change> {
  // Everything that differs is named, and nothing else.
  claim every change: Change { result.has(change) == is_true(change, before, after) }

  // Two boards that are different tries never look alike, and the same try never looks changed.
  claim result.is_empty() == is_same_board(before, after)

  var found = List<Change>()
  if before.nose != after.nose { found.push(:nose(before.nose, after.nose)) }
  if before.legs != after.legs { found.push(:legs(before.legs, after.legs)) }
  for at, item in Item.all {
    invariant every change: Change {
      is_reached = if thing_in(change) is some(thing) { Item.all[..at].has(thing) }
      found.has(change) == (is_reached and is_true(change, before, after))
    }

    found.extend(changes_to(item, before, after))
  }

  found
}

spec fn thing_in(change: Change) -> Item? {
  match change {
    :nose(_, _) | :legs(_, _) => none
    :added(item) | :taken_off(item) | :moved(item) | :tilt(item, _, _) => item
    :spring(_, _) => Item.iron
  }
}

fn changes_to(item: Item, before: Design, after: Design) -> List<Change> {
  claim every change: Change {
    result.has(change) == (thing_in(change) == item and is_true(change, before, after))
  }

  match (before.fittings.get(item), after.fittings.get(item)) {
    (none, none) => []
    (none, some(_)) => [:added(item)]
    (some(_), none) => [:taken_off(item)]
    (some(was), some(now)) => {
      var found = List<Change>()
      if was.spot != now.spot { found.push(:moved(item)) }
      if was.tilt != now.tilt { found.push(:tilt(item, was.tilt, now.tilt)) }
      if item == :iron and before.spring != after.spring {
        found.push(:spring(before.spring, after.spring))
      }

      found
    }
  }
}

pub fn Change.words(self) -> Text {
  match self {
    :nose(from, to) => "Nose {from}° → {to}°"
    :legs(from, to) => "Legs {from}° → {to}°"
    :added(item) => "{item.label} added"
    :taken_off(item) => "{item.label} taken off"
    :moved(item) => "{item.label} moved"
    :tilt(item, from, to) => "{item.label} tilt {from}° → {to}°"
    :spring(from, to) => "Spring {from.name} → {to.name}"
  }
}

// A thing can't return to its strap, since another is on it.
pub data StrapTaken { spot: Spot, holder: Item }

// Takes back one of the changes that the board has had since `before`.
pub fn take_back(edit board: Design, change: Change, before: Design) {
  spec is_listed = is_true(change, before, old board)

  // It's refused just when another thing is on the strap that's needed, and then nothing changes.
  claim fails
    == (change is :moved(item) | :taken_off(item) and any other, fitting in old board.fittings {
      other != item and fitting.spot == before.fittings.get(item)?.spot
    })

  claim if fails { identical(board, old board) }

  // What it names is as it was in the try, but a thing that was moved keeps its present tilt.
  claim if is_listed and succeeds {
    match change {
      :nose(_, _) => board.nose == before.nose
      :legs(_, _) => board.legs == before.legs
      :added(item) => not board.has(item)
      :taken_off(item) => board.fittings.get(item) == before.fittings.get(item)
        and (item != :iron or board.spring == before.spring)
      :moved(item) => board.fittings.get(item)?.spot == before.fittings.get(item)?.spot
        and board.fittings.get(item)?.tilt == old board.fittings.get(item)?.tilt
      :tilt(item, _, _) => board.fittings.get(item)?.tilt == before.fittings.get(item)?.tilt
        and board.fittings.get(item)?.spot == old board.fittings.get(item)?.spot
      :spring(_, _) =>
        board.spring == before.spring and board.fittings.get(:iron) == old board.fittings.get(:iron)
    }
  }

  // Nothing else is altered.
  claim board.nose == old board.nose or change is :nose(_, _)
  claim board.legs == old board.legs or change is :legs(_, _)
  claim board.spring == old board.spring or change is :spring(_, _) | :taken_off(:iron)
  claim every item: Item {
    board.fittings.get(item) == old board.fittings.get(item) or thing_in(change) == item
  }

  // Someone who's hunting for the change that spoiled a ride loses no other, and gains none.
  claim if is_listed and succeeds {
    every other: Change {
      is_true(other, before, board) == (other != change and is_true(other, before, old board))
    }
  }

  match change {
    :nose(from, _) => board.nose = from
    :legs(from, _) => board.legs = from
    :added(item) => board.detach(item)
    :taken_off(item) => {
      was = fitting_in(before, item)
      return_to(edit board, item, was.spot)
      board.tilt(item, was.tilt)
      if item == :iron { board.spring = before.spring }
    }
    :moved(item) => return_to(edit board, item, fitting_in(before, item).spot)
    :tilt(item, from, _) => board.tilt(item, from)
    :spring(from, _) => board.spring = from
  }
}

fn fitting_in(before: Design, item: Item) -> Fitting {
  before.fittings.get(item) else panic("a thing that was moved or taken off had a strap")
}

fn return_to(edit board: Design, item: Item, spot: Spot) {
  for holder, fitting in board.fittings {
    if holder != item and fitting.spot == spot { fail StrapTaken { spot, holder } }
  }

  board.attach(item, spot)
}
