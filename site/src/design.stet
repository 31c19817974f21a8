// What the player decides: the bend of the nose, the set of the legs, and what is strapped where.
import json { Json }
import ./basket { Item }

// Stations are the places along the board that have a strap, counted from the tail.
pub const last_station = 8
pub type Station = Int where 0 <= it <= last_station

// The stations after this one are on the part that bends.
pub const last_flat_station = 6

pub type Spot = deck(Station) | belly(Station) | back_foot | front_foot

// These three are in degrees.
pub const least_bend = -10
pub const most_bend = 45
pub const most_spread = 40
pub const most_tilt = 20
pub type Bend = Int where least_bend <= it <= most_bend
pub type Spread = Int where 0 <= it <= most_spread
pub type Tilt = Int where -most_tilt <= it <= most_tilt

// The stiffness of the iron's spring is in newtons a meter.
pub table Spring | label: Str | stiffness: F64 {
  slack          | "Slack"    | 30.0
  lively         | "Lively"   | 90.0
  stiff          | "Stiff"    | 500.0
}

pub data Fitting { spot: Spot, tilt: Tilt = 0 }
pub Fitting is Json

// The fittings are keyed by the basket's items, so nothing else can be attached, and nothing twice.
pub type Design {
  pub nose: Bend = 0,
  pub legs: Spread = 0,
  pub spring: Spring = :lively,
  pub readonly fittings: Map<Item, Fitting> = Map(),
}
  claim every item, fitting in @fittings { suits(item, fitting.spot) }
  claim every item, fitting in @fittings { fitting.tilt == 0 or item.can_tilt() }
  // A strap holds one thing.
  // allow(slow-guard): there are only twelve items.
  claim every item, fitting in @fittings {
    every other, other_fitting in @fittings { item == other or fitting.spot != other_fitting.spot }
  }

pub Design is Json

// A bare board, with a flat nose and its legs folded.
pub fn Design.new() -> Design {
  claim result.fittings.is_empty()

  Design {}
}

// The board that a new player finds. It catches a wave, but its flat nose is soon under.
pub fn Design.starter() -> Design {
  var design = Design()
  design.legs = 20
  design.attach(:jug, :belly(2))
  design.attach(:lemonade, :belly(7))
  design.attach(:iron, :deck(3))
  design
}

pub fn all_spots() -> List<Spot> {
  var spots = List<Spot>()
  for station in 0..=last_station { spots.push(:deck(station)) }
  for station in 0..=last_station { spots.push(:belly(station)) }
  spots + [:back_foot, :front_foot]
}

// The iron needs the flat of the deck to slide on. Everything else goes anywhere.
pub table suits(item: Item, spot: Spot) -> Bool {
  :iron | :deck(station) => station <= last_flat_station
  :iron | _              => false
  _     | _              => true
}

// A strap suits the iron just if it's on top, and behind the bend.
claim every station: Station {
  suits(:iron, :deck(station)) == (station < 7) and not suits(:iron, :belly(station))
}

claim not suits(:iron, :back_foot) and not suits(:iron, :front_foot)

claim every item: Item {
  every spot: Spot { item == :iron or suits(item, spot) }
}

pub fn Design.has(self, item: Item) -> Bool { @fittings.has(item) }

pub fn Design.has_room(self, item: Item, spot: Spot) -> Bool {
  // A strap that suits a thing is refused only if something else is on it.
  spec is_taken = any other, fitting in @fittings { other != item and fitting.spot == spot }
  claim result == (suits(item, spot) and not is_taken)

  suits(item, spot) and @fittings.all((other, fitting) => other == item or fitting.spot != spot)
}

// What's strapped on, in the basket's order, so that the order of building never changes a ride.
pub fn Design.attached(self) -> List<Item> {
  claim every item: Item { result.has(item) == @fittings.has(item) }

  Item.all.filter(item => @has(item))
}

pub fn Design.in_basket(self) -> List<Item> { Item.all.filter(item => not @has(item)) }

// Nothing is ever lost or doubled: each item is either on the board once or in the basket once.
pub proof fn each_item_is_in_one_place(design: Design, item: Item) {
  claim design.attached().count(it => it == item) + design.in_basket().count(it => it == item) == 1

  prove Item.all.count(it => it == item) == 1
  prove design.attached().count(it => it == item) == if design.has(item) { 1 } else { 0 }
  prove design.in_basket().count(it => it == item) == if design.has(item) { 0 } else { 1 }
}

// Straps an item on, or moves it if it's on already. Returns false if there's no room there.
pub fn Design.attach(edit self, item: Item, spot: Spot) -> ignorable Bool {
  claim result == old @has_room(item, spot)
  claim if result { @fittings.get(item)?.spot == spot } else { identical(self, old self) }
  claim every other: Item {
    other == item or @fittings.get(other) == old @fittings.get(other)
  }

  if not @has_room(item, spot) { return false }
  @fittings[item] = Fitting { spot, tilt: @fittings.get(item)?.tilt else 0 }
  true
}

pub fn Design.detach(edit self, item: Item) {
  claim not @has(item)
  claim every other: Item {
    other == item or @fittings.get(other) == old @fittings.get(other)
  }

  _ = @fittings.swap_remove(item)
}

// Only a tray or a scoop that's on the board can be tilted.
pub fn Design.tilt(edit self, item: Item, tilt: Tilt) {
  // Tilting a thing moves nothing, and takes nothing from the basket.
  claim every other: Item { @fittings.get(other)?.spot == old @fittings.get(other)?.spot }

  if not item.can_tilt() { return }
  spot = @fittings.get(item)?.spot else return
  @fittings[item] = Fitting { spot, tilt }
}
