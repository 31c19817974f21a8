// What to try next. It asks only for what can be done to the board that was launched.
import ./basket { Item, Kind }
import ./bath { Bath }
import ./beaches { Beach }
import ./craft { Craft, mount_of }
import ./design { Design, Spot, all_spots, most_bend }
import ./goals { meters_for }
import ./vector { Vector }
import ./verdict { Verdict }

// Straps that are fewer meters apart than this, along the board or up and down, are level.
const least_move = 0.025

// A strap that's this many meters from the middle is near an end.
const near_end = 0.2

const forward = Vector { x: 1.0 }
const back = Vector { x: -1.0 }
const down = Vector { y: -1.0 }

table Tip                | words: Str {
  bend_up                | "bend the nose up"
  bend_again             | "try another bend in the nose"
  fold_legs              | "fold the legs"
  weight_back            | "move weight back"
  weight_forward         | "move weight forward"
  weight_lower           | "hang some weight lower"
  weight_off             | "take off a weight"
  floats_back            | "move floats back"
  floats_forward         | "move floats forward"
  floats_apart           | "spread the floats toward both ends"
  floats_beneath         | "lift the felt clear with floats beneath"
  float_to_heavy_end     | "move a float toward the heavy end"
  new_float              | "add a float"
  new_float_at_nose      | "add a float near the nose"
  new_float_at_tail      | "add a float near the tail"
  new_float_at_heavy_end | "add a float near the heavy end"
  new_scoop              | "try a scoop"
  tray_beneath           | "let a tray do the skimming"
  less_in_water          | "keep less in the water"
}

// All that each ending says. `ask` explains the lists.
pub fn advice(ending: Verdict, beach: Beach, design: Design) -> Text {
  match ending {
    :sank => {
      asked = ask(design, [:new_float, :weight_off])
      "It weighs more than the water that it can push aside. {asked}."
    }
    :toppled => {
      asked = ask(design, [:float_to_heavy_end], spare: [:new_float_at_heavy_end, :weight_off])
      "It won't lie flat even in the bath. {asked}."
    }
    :buried => {
      asked = ask(
        design,
        [:bend_up, :weight_back, :floats_forward],
        run_together: "Bend the nose up, or move weight back and floats forward",
        spare: [:new_float_at_nose, :weight_off],
      )
      "{asked}."
    }
    :flipped => {
      asked = ask(design, [:floats_apart, :weight_lower], spare: [:new_float, :weight_off])
      "{asked}."
    }
    :tail_heavy => {
      asked = ask(
        design,
        [:weight_forward, :floats_back],
        run_together: "Move weight forward, or floats back",
        spare: [:new_float_at_tail],
      )
      "It sat on its tail while the waves rolled under. {asked}."
    }
    :draggy => {
      asked = ask(design, [:floats_beneath, :fold_legs, :new_scoop], spare: [:weight_off])
      "It dragged too much to be caught. {asked}."
    }
    :outran => {
      asked = ask(design, [:weight_back], spare: [:floats_forward, :new_float_at_nose])
      "It ran off the foot of the face. {asked} to hold it higher."
    }
    :dropped => {
      asked = ask(
        design,
        [:tray_beneath, :less_in_water],
        run_together: "Let a tray do the skimming, and keep less in the water",
      )
      "Drag caught up with it. {asked}."
    }
    :late => "The ride began too far in to make {meters_for(beach, :long_ride)} m. It has to be caught sooner, and hold on without a break."
    :ashore => "There's no more sea than that. Try it at another beach."
  }
}

// Asks for those of the usual tips that can be done, in the words of `run_together` if all can. If
// none can, it asks for the first spare one that can, or as a last resort for another bend.
fn ask(design: Design, usual: [Tip], run_together: Str? = none, spare: [Tip] = []) -> Text {
  chosen = tips(design, usual, spare)
  if chosen == usual and run_together is some(words) { return words }
  clauses = chosen.map(tip => tip.words)
  last = clauses.size - 1
  list = if last == 0 { "{clauses[0]}" } else { "{clauses[..last].join(", ")}, or {clauses[last]}" }
  list[..1].upper_ascii() + list[1..]
}

fn tips(design: Design, usual: [Tip], spare: [Tip]) -> List<Tip> {
  claim result.size > 0
  claim every tip in result { has_the_means(tip, design) }

  possible = usual.filter(tip => can_be_done(tip, design))
  if not possible.is_empty() { return possible }
  [spare.first_where(tip => can_be_done(tip, design)) else :bend_again]
}

// Whether what a tip names is there to be changed, and has somewhere to go.
spec fn has_the_means(tip: Tip, design: Design) -> Bool {
  match tip {
    :bend_again => true
    :bend_up => design.nose < 45
    :fold_legs => design.legs > 0
    :less_in_water => design.legs > 0 or not design.fittings.is_empty()
    :weight_off => any item: Item { item.kind == :weight and design.has(item) }
    :weight_back | :weight_forward | :weight_lower => has_one_to_place(:weight, true, design)
    :floats_back | :floats_forward | :floats_apart | :float_to_heavy_end =>
      has_one_to_place(:float, true, design)
    :new_float | :new_float_at_nose | :new_float_at_tail | :new_float_at_heavy_end =>
      has_one_to_place(:float, false, design)
    :new_scoop => has_one_to_place(:scoop, false, design)
    :floats_beneath | :tray_beneath => any item: Item {
      item.kind == (if tip == :tray_beneath { :tray } else { :float })
        and design.fittings.get(item)?.spot is not some(:belly(_))
    }
  }
}

spec fn has_one_to_place(kind: Kind, is_aboard: Bool, design: Design) -> Bool {
  any item: Item {
    item.kind == kind
      and design.has(item) == is_aboard
      and any spot: Spot { design.has_room(item, spot) }
  }
}

fn can_be_done(tip: Tip, design: Design) -> Bool {
  claim if result { has_the_means(tip, design) }

  match tip {
    :bend_up => design.nose < most_bend
    :bend_again => true
    :fold_legs => design.legs > 0
    :weight_back => can_move(:weight, back, design)
    :weight_forward => can_move(:weight, forward, design)
    :weight_lower => can_move(:weight, down, design)
    :weight_off => design.attached().any(item => item.kind == :weight)
    :floats_back => can_move(:float, back, design)
    :floats_forward => can_move(:float, forward, design)
    :floats_apart => can_spread_floats(design)
    :floats_beneath => can_go_beneath(:float, design)
    :float_to_heavy_end => can_move(:float, heavy_end(design), design)
    :new_float => can_add(:float, design, _ => true)
    :new_float_at_nose => can_add(:float, design, place => place.dot(forward) > near_end)
    :new_float_at_tail => can_add(:float, design, place => place.dot(back) > near_end)
    :new_float_at_heavy_end => {
      way = heavy_end(design)
      can_add(:float, design, place => place.dot(way) > near_end)
    }
    :new_scoop => can_add(:scoop, design, _ => true)
    :tray_beneath => can_go_beneath(:tray, design)
    :less_in_water =>
      design.legs > 0 or design.fittings.any((_, fitting) => fitting.spot is not :deck(_))
  }
}

// It's the end that goes down in the bath.
fn heavy_end(design: Design) -> Vector {
  if Bath(Craft(design)).pose.pitch > 0.0 { back } else { forward }
}

fn has_strap(item: Item, design: Design, is_wanted: fn(Spot) -> Bool) -> Bool {
  all_spots().any(spot => design.has_room(item, spot) and is_wanted(spot))
}

fn can_add(kind: Kind, design: Design, is_wanted: fn(Vector) -> Bool) -> Bool {
  design.in_basket().any(item => {
    item.kind == kind and has_strap(item, design, spot => is_wanted(mount_of(design, spot).point))
  })
}

fn can_move(kind: Kind, way: Vector, design: Design) -> Bool {
  design.fittings.any((item, fitting) => {
    item.kind == kind
      and has_strap(item, design, spot => is_beyond(spot, fitting.spot, way, design))
  })
}

fn is_beyond(spot: Spot, other: Spot, way: Vector, design: Design) -> Bool {
  (mount_of(design, spot).point - mount_of(design, other).point).dot(way) > least_move
}

// It takes two floats, and a free strap that's further out than any of them.
fn can_spread_floats(design: Design) -> Bool {
  floats = design.attached().filter(item => item.kind == :float)
  held = floats.filter_map(item => design.fittings.get(item)?.spot)
  floats.size >= 2 and [back, forward].any(way => {
    has_strap(floats[0], design, spot => held.all(other => is_beyond(spot, other, way, design)))
  })
}

fn can_go_beneath(kind: Kind, design: Design) -> Bool {
  Item.all.any(item => {
    item.kind == kind
      and design.fittings.get(item)?.spot is none | some(:deck(_))
      and has_strap(item, design, spot => spot is :belly(_))
  })
}
