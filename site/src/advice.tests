import random
import test_tabs
import ./basket { Item, Kind }
import ./bath { Bath }
import ./craft { Craft, mount_of }
import ./design { Design, Spot, all_spots }
import ./helpers/reading { result_of }
import ./helpers/samples { Plan, build }
import ./vector { Vector }
import ./verdict { Verdict }

test "a bare board isn't told to fold, bend or move what it can't" with test_tabs {
  (link, headline, words) = each(
    (
      "/?beach=suds&board=-4~0~lively",
      "The waves rolled under it",
      "It dragged too much to be caught. Lift the felt clear with floats beneath, or try a scoop.",
    ),
    ("/?beach=washboard&board=45~0~slack", "It buried its nose", "Add a float near the nose."),
    (
      "/?beach=cove&board=30~38~lively",
      "It never tipped forward enough",
      "It sat on its tail while the waves rolled under. Add a float near the tail.",
    ),
  )
  expect result_of(link)[1..] == [headline, words]
}

test "when nothing else can be done, the last resort is another bend in the nose" with test_tabs {
  floats = "jug.11.0~softener.10.0~lemonade.16.0~milk.13.0~duck.14.0"
  expect result_of("/?beach=suds&board=0~0~lively~{floats}~dustpan.7.0~saucepan.2.0") == [
    "0.0 m",
    "The waves rolled under it",
    "It dragged too much to be caught. Try another bend in the nose.",
  ]
}

// Something that the workshop lets a player do to one thing. `from` is none if it's in the basket.
data Move { kind: Kind, from: Spot?, to: Spot, shift: Vector }

fn moves(design: Design) -> List<Move> {
  var found = List<Move>()
  for item in Item.all {
    from = design.fittings.get(item)?.spot
    for to in all_spots() {
      var changed = copy design
      if from == to or not changed.attach(item, to) { continue }
      shift = mount_of(design, to).point - mount_of(design, from else to).point
      found.push(Move { kind: item.kind, from, to, shift })
    }
  }

  found
}

// Each thing that advice may ask for, and whether a player could do it to this board.
fn requests(design: Design) -> List<(Text, Bool)> {
  every_move = moves(design)
  floats = every_move.filter(it => it.kind == :float)
  weights = every_move.filter(it => it.kind == :weight)
  new_floats = floats.filter(it => it.from is none).map(it => mount_of(design, it.to).point.x)
  aboard = design.attached()
  is_tail_heavy = Bath(Craft(design)).pose.pitch > 0.0
  goes_under = every_move.filter(it => it.to is :belly(_) and it.from is none | some(:deck(_)))
  [
    ("bend the nose up", design.nose < 45),
    ("try another bend in the nose", true),
    ("fold the legs", design.legs > 0),
    ("weight back", weights.any(it => it.shift.x < -0.02)),
    ("weight forward", weights.any(it => it.shift.x > 0.02)),
    ("hang some weight lower", weights.any(it => it.shift.y < -0.02)),
    ("take off a weight", aboard.any(item => item.kind == :weight)),
    ("floats back", floats.any(it => it.shift.x < -0.02)),
    ("floats forward", floats.any(it => it.shift.x > 0.02)),
    (
      "a float toward the heavy end",
      floats.any(it => if is_tail_heavy { it.shift.x < -0.02 } else { it.shift.x > 0.02 }),
    ),
    (
      "spread the floats toward both ends",
      aboard.count(item => item.kind == :float) >= 2 and floats.any(it => it.shift.x.abs() > 0.02),
    ),
    ("lift the felt clear with floats beneath", goes_under.any(it => it.kind == :float)),
    ("add a float near the nose", new_floats.any(x => x > 0.2)),
    ("add a float near the tail", new_floats.any(x => x < -0.2)),
    (
      "add a float near the heavy end",
      new_floats.any(x => if is_tail_heavy { x < -0.2 } else { x > 0.2 }),
    ),
    ("add a float", floats.any(it => it.from is none)),
    ("try a scoop", every_move.any(it => it.kind == :scoop and it.from is none)),
    ("let a tray do the skimming", goes_under.any(it => it.kind == :tray)),
    ("keep less in the water", design.legs > 0 or not aboard.is_empty()),
  ]
}

// These say what happened, or join one request to the next.
const other_words: List<Text> = [
  "it weighs more than the water that it can push aside",
  "it won't lie flat even in the bath",
  "it sat on its tail while the waves rolled under",
  "it dragged too much to be caught",
  "it ran off the foot of the face",
  "to hold it higher",
  "drag caught up with it",
  "move",
  "and",
  "or",
  ",",
  ".",
]

fn expect_advice_that_can_be_taken(design: Design) {
  possible = requests(design)

  // The two endings ashore ask for no change to the board.
  for ending in Verdict.all.filter(it => it is not :late | :ashore) {
    said = advice(ending, :cove, design)
    var unread = said.lower_ascii(), asked = 0
    for (words, can_be_done) in possible {
      if not unread.contains(words) { continue }
      expect (said, words, can_be_done) == (said, words, true)
      unread = unread.replace(words, "")
      asked += 1
    }

    for words in other_words { unread = unread.replace(words, "") }
    expect asked > 0 and unread.trim() == ""
  }
}

test "however any board ends, it's asked for something, and only for what can be done" (
  plan: Plan,
) {
  expect_advice_that_can_be_taken(plan.design())
}

test "so is a crowded board, where most straps are taken and most limits are reached" {
  set_time_limit(2m)
  var rng = random.new(1)
  for _ in 0..200 {
    var design = Design(), items = Item.all[..].filter(_ => rng.below(8) > 0)
    (design.nose, design.legs) = ([-10, 0, 45][rng.below(3)], [0, 40][rng.below(2)])

    // The things are packed together at one end, or on one side.
    var spots = all_spots()
    lean = [Vector { x: 1.0 }, Vector { x: -1.0 }, Vector { y: 1.0 }][rng.below(3)]
    spots.sort_by(spot => (mount_of(design, spot).point.dot(lean) * 100.0).to_int_clamped())
    rng.shuffle(edit items)
    first = Kind.all[rng.below(4)]
    items.sort_by(item => item.kind != first)
    for i, item in items { design.attach(item, spots[i]) }
    expect_advice_that_can_be_taken(design)
  }
}

test "a board to which everything can be done is told all of it" {
  design = build(0, [(:jug, :deck(3)), (:duck, :deck(5)), (:brick, :deck(4))], legs: 20)
  expect Verdict.all[..8].map(ending => advice(ending, :cove, design)) == [
    "It weighs more than the water that it can push aside. Add a float, or take off a weight.",
    "It won't lie flat even in the bath. Move a float toward the heavy end.",
    "Bend the nose up, or move weight back and floats forward.",
    "Spread the floats toward both ends, or hang some weight lower.",
    "It sat on its tail while the waves rolled under. Move weight forward, or floats back.",
    "It dragged too much to be caught. Lift the felt clear with floats beneath, fold the legs, or try a scoop.",
    "It ran off the foot of the face. Move weight back to hold it higher.",
    "Drag caught up with it. Let a tray do the skimming, and keep less in the water.",
  ]
}

test "nothing is sent past the end that it's at, and the iron stays on the flat of the deck" {
  at_the_ends = build(20, [(:jug, :belly(8)), (:iron, :deck(0))])
  expect advice(:buried, :cove, at_the_ends) == "Bend the nose up."
  expect advice(:flipped, :cove, at_the_ends) == "Add a float."
  expect advice(:toppled, :cove, at_the_ends).ends_with("Move a float toward the heavy end.")
  expect advice(:tail_heavy, :cove, build(0, [(:jug, :belly(4)), (:iron, :deck(6))]))
    == "It sat on its tail while the waves rolled under. Move floats back."
  expect advice(:toppled, :cove, build(0, [(:jug, :belly(0)), (:sock, :deck(8))]))
    == "It won't lie flat even in the bath. Move a float toward the heavy end."
}
