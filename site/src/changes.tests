import ./board_code
import ./craft { Craft }
import ./samples { Plan }

fn between(before: Str, after: Str) -> List<Text> {
  [from, to] =
    [before, after].filter_map(code => board_code.decode(code)) else panic("a code is wrong")
  changes(from, to).map(change => change.words())
}

test "the nose and the legs come first, and then things in the basket's order" {
  expect between(
    "20~20~lively~iron.3.0~tea_tray.12.0~lemonade.16.0~jug.11.0",
    "-5~5~lively~duck.1.0",
  )
    == [
      "Nose 20° → -5°",
      "Legs 20° → 5°",
      "Detergent jug taken off",
      "Lemonade bottle taken off",
      "Rubber duck added",
      "Tea tray taken off",
      "Sliding iron taken off",
    ]
}

test "a thing on both boards may be moved as well as tilted or sprung" {
  expect between(
    "0~0~lively~tea_tray.12.0~iron.3.0~brick.4.0",
    "0~0~stiff~tea_tray.13.5~iron.2.0~brick.18.0",
  )
    == [
      "Tea tray moved",
      "Tea tray tilt 0° → 5°",
      "Sliding iron moved",
      "Spring lively → stiff",
      "Doorstop brick moved",
    ]
}

test "a tilt or the spring isn't named for a thing that either board lacks" {
  (bare, laden) = ("0~0~slack", "0~0~stiff~dustpan.1.7~iron.3.0")
  expect between(bare, laden) == ["Dustpan added", "Sliding iron added"]
  expect between(laden, bare) == ["Dustpan taken off", "Sliding iron taken off"]
  expect between(bare, "0~0~stiff") == []
}

test "boards that count as the same make the same craft" (plan: Plan, spring: Spring) {
  one = plan.design()
  other = Plan { ..plan, spring }.design()
  expect is_same_board(one, other) == (Craft(one) == Craft(other))
}
