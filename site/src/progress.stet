// What the browser remembers from one visit to the next.
import storage
import ./beaches { Beach }
import ./design { Design }
import ./logbook { Logbook }
import ./outing { Outing }
import ./set_aside { SetAside }
import ./tries { Tries, Try }

live saved_logbook = storage.slot("ironing-board.logbook", Logbook())
live saved_tries = storage.slot("ironing-board.tries", Map<Beach, Tries>())

// The key has an older name, which browsers have saved under.
live saved_set_aside = storage.slot("ironing-board.shelf", SetAside {})

// A new tab starts with the board and the beach that were last changed in any tab.
live saved_design = storage.slot("ironing-board.design", Design.starter())
live saved_beach = storage.slot("ironing-board.beach", Beach.cove)

// Once a tab has changed either, it keeps its own through a reload.
live tab_design =
  storage.slot("ironing-board.tab.design", Design(), area: :session, shows_notice: false)

live tab_beach =
  storage.slot("ironing-board.tab.beach", Beach.cove, area: :session, shows_notice: false)

pub live logbook = @saved_logbook.value
pub live board_set_aside = @saved_set_aside.value.board

pub var beach = @tab_beach.found else @saved_beach.value

pub live tries = tries_at(@beach)

fn tries_at(place: Beach) -> Tries {
  @saved_tries.value.get(place) else Tries.from_best(place, @logbook.best(place)?.design)
}

pub fn choose_beach(chosen: Beach) {
  @beach = chosen
  @saved_beach.set(chosen)
  @tab_beach.set(chosen)
}

// The board that was last changed in this tab, or else in any.
pub fn last_design() -> Design { @tab_design.found else @saved_design.value }

// The same, even in a tab that was asleep and missed another's save.
pub fn reread_last_design() -> Design {
  @saved_design.read_again()
  last_design()
}

pub fn save_design(design: Design) {
  @saved_design.set(design)
  @tab_design.set(design)
}

pub fn set_board_aside(replaced: Design, friends_board: Design) {
  @saved_set_aside.change(it => it.make_way(replaced, friends_board))
}

pub fn pin(row: Try) {
  (place, so_far) = (@beach, @tries)
  @saved_tries.change(it => it.get_or_insert(place, so_far).pin(place, row))
}

pub fn unpin() {
  (place, so_far) = (@beach, @tries)
  @saved_tries.change(it => it.get_or_insert(place, so_far).unpin())
}

pub fn record(outing: Outing) {
  (place, design, centimeters) = (outing.beach, outing.design, outing.voyage.centimeters())

  // The tries go first, or this ride could be taken for a best from before there were any.
  (so_far, verdict) = (tries_at(place), outing.verdict)
  @saved_tries.change(
    it => it.get_or_insert(place, so_far).enter(place, design, centimeters, verdict)
  )
  @saved_logbook.change(it => it.enter(place, design, centimeters))
}
