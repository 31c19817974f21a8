import ./board_code
import ./craft { Craft }
import ./helpers/samples { Plan, decoded }

fn between(before: Str, after: Str) -> List<Text> {
  changes(decoded(before), decoded(after)).map(change => change.words())
}

test "the nose and the legs come first, and then things in the basket's order" {
  expect between(
    "20~20~lively~iron.3.0~tea_tray.12.0~lemonade.16.0~jug.11.0",
    "-5~5~lively~duck.1.0",
  )
    == [
      "Nose 20° → -5°",
      "Legs 20° → 5°",
      "Detergent jug taken off",
      "Lemonade bottle taken off",
      "Rubber duck added",
      "Tea tray taken off",
      "Sliding iron taken off",
    ]
}

test "a thing on both boards may be moved as well as tilted or sprung" {
  expect between(
    "0~0~lively~tea_tray.12.0~iron.3.0~brick.4.0",
    "0~0~stiff~tea_tray.13.5~iron.2.0~brick.18.0",
  )
    == [
      "Tea tray moved",
      "Tea tray tilt 0° → 5°",
      "Sliding iron moved",
      "Spring lively → stiff",
      "Doorstop brick moved",
    ]
}

test "a tilt or the spring isn't named for a thing that either board lacks" {
  (bare, laden) = ("0~0~slack", "0~0~stiff~dustpan.1.7~iron.3.0")
  expect between(bare, laden) == ["Dustpan added", "Sliding iron added"]
  expect between(laden, bare) == ["Dustpan taken off", "Sliding iron taken off"]
  expect between(bare, "0~0~stiff") == []
}

test "boards that count as the same make the same craft" (plan: Plan, spring: Spring) {
  one = plan.design()
  other = Plan { ..plan, spring }.design()
  expect is_same_board(one, other) == (Craft(one) == Craft(other))
}

// The board's code, once the change with these words has been taken back.
fn without(words: Str, before: Str, after: Str) -> Text {
  var board = decoded(after)
  listed = changes(decoded(before), board)
  change = listed.first_where(it => it.words() == words) else panic("that isn't listed")
  take_back(edit board, change, decoded(before))
  board_code.encode(board)
}

test "a setting gets its old value, and a thing that was moved keeps its tilt or its spring" {
  (before, after) = ("0~20~stiff~tea_tray.12.5~iron.3.0", "9~30~slack~tea_tray.13.10~iron.2.0")
  expect changes(decoded(before), decoded(after)).map(it => without(it.words(), before, after)) == [
    "0~30~slack~tea_tray.13.10~iron.2.0",
    "9~20~slack~tea_tray.13.10~iron.2.0",
    "9~30~slack~tea_tray.12.10~iron.2.0",
    "9~30~slack~tea_tray.13.5~iron.2.0",
    "9~30~slack~tea_tray.13.10~iron.3.0",
    "9~30~stiff~tea_tray.13.10~iron.2.0",
  ]
}

test "a thing that was taken off returns with its old tilt or spring, and one that was added goes" {
  (bare, laden) = ("0~0~slack", "0~0~stiff~dustpan.1.7~iron.3.0")
  expect without("Dustpan taken off", laden, bare) == "0~0~slack~dustpan.1.7"
  expect without("Sliding iron taken off", laden, bare) == "0~0~stiff~iron.3.0"
  expect without("Dustpan added", bare, laden) == "0~0~stiff~iron.3.0"
  expect without("Sliding iron added", bare, laden) == "0~0~stiff~dustpan.1.7"
}

test "a thing can't return to a strap that another has taken, even if the two have swapped" {
  before = "0~0~stiff~duck.1.0~iron.3.0"
  expect without("Sliding iron taken off", before, "0~0~slack~brick.3.0") fails StrapTaken {
    spot: :deck(3),
    holder: :brick,
  }

  expect without("Rubber duck moved", before, "0~0~stiff~duck.3.0~iron.1.0") fails StrapTaken {
    spot: :deck(1),
    holder: :iron,
  }
}

test "each change that's taken back leaves the rest listed, in order" (one: Plan, other: Plan) {
  before = one.design()
  var board = other.design()
  for change in changes(before, other.design()) {
    (was, listed) = (board, changes(before, board))
    take_back(edit board, change, before) catch taken {
      expect board == was and board.fittings.get(taken.holder)?.spot == taken.spot
      expect change is :moved(item) | :taken_off(item)
        and item != taken.holder
        and before.fittings.get(item)?.spot == taken.spot
      continue
    }

    expect changes(before, board) == listed.filter(it => it != change)
  }
}
