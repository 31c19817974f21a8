// The board that's being built, and every way of changing it.
import extra/undo
import ./progress
import ./basket { Item }
import ./bench { usual_spot }
import ./changes { Change }
import ./craft { Craft }
import ./design { Bend, Design, Spot, Spread, Spring, Tilt }

// A setting that moves through many values in one gesture, which is one step to undo.
type Dial = nose | legs | tilt(Item)

pub var design = progress.last_design()

var history = undo.History<Design>.new()
var dial_in_hand: Dial? = none
var chosen: Item? = none

pub live can_undo = @history.can_undo()
pub live can_redo = @history.can_redo()

// The item whose settings are showing. It's always one that is on the board.
pub live selected = if @chosen is some(item) and @design.has(item) { some(item) } else { none }

// A change is one step to undo, and is saved. It starts from the board on the line, unless `from`
// gives another, which is then the one that Undo brings back.
fn change(dial: Dial? = none, from: Design? = none, make_change: fn(edit Design)) {
  before = from else @design
  var changed = before
  make_change(edit changed)
  if changed != before {
    if dial is none or dial != @dial_in_hand { @history.record(before) }
    @dial_in_hand = dial
    progress.save_design(changed)
  }

  if changed != @design { @design = changed }
}

pub fn release_dial() { @dial_in_hand = none }

pub fn bend_nose(degrees: Bend) { change(dial: :nose, (edit it) => it.nose = degrees) }

pub fn spread_legs(degrees: Spread) { change(dial: :legs, (edit it) => it.legs = degrees) }

pub fn tilt(item: Item, degrees: Tilt) {
  change(dial: :tilt(item), (edit it) => it.tilt(item, degrees))
}

pub fn set_spring(spring: Spring) { change((edit it) => it.spring = spring) }

pub fn select(item: Item?) { @chosen = item }

pub fn attach(item: Item, spot: Spot) {
  change((edit it) => it.attach(item, spot))
  select(item)
}

pub fn detach(item: Item) { change((edit it) => it.detach(item)) }

// Straps an item on somewhere sensible, unless it's on already, and shows its settings.
pub fn pick(item: Item) {
  if not @design.has(item) and usual_spot(@design, item) is some(spot) { attach(item, spot) }
  select(item)
}

pub fn replace_design(other: Design) { change((edit it) => it = other) }

// Takes back one of the changes since a try's board. It fails if a strap that it needs is taken.
pub fn take_back(unwanted: Change, before: Design) {
  var changed = copy @design
  changes.take_back(edit changed, unwanted, before)
  replace_design(changed)
}

// Puts a friend's board on the line, in place of the player's own. That isn't always the one that's
// showing, since if this tab has changed no board, another may have built one since it was opened.
pub fn take_friends_board(friends_board: Design) {
  own = progress.reread_last_design()
  progress.set_board_aside(own, friends_board)
  change(from: own, (edit it) => it = friends_board)
}

pub fn undo_change() {
  release_dial()
  if @history.undo(edit @design) { progress.save_design(@design) }
}

pub fn redo_change() {
  release_dial()
  if @history.redo(edit @design) { progress.save_design(@design) }
}
