// What the browser remembers from one visit to the next.
import storage
import ./beaches { Beach }
import ./design { Design }
import ./logbook { Logbook }
import ./outing { Outing }

live saved_logbook = storage.slot("ironing-board.logbook", Logbook())

// Each tab keeps its own board and beach while it's open, and the last to change them is saved.
live saved_design = storage.slot("ironing-board.design", Design.starter())
live saved_beach = storage.slot("ironing-board.beach", Beach.cove)

pub live logbook = @saved_logbook.value

pub var beach = @saved_beach.value

pub fn choose_beach(chosen: Beach) {
  @beach = chosen
  @saved_beach.set(chosen)
}

pub fn last_design() -> Design { @saved_design.value }

pub fn save_design(design: Design) { @saved_design.set(design) }

pub fn record(outing: Outing) {
  (place, design, centimeters) = (outing.beach, outing.design, outing.voyage.centimeters())
  @saved_logbook.change(it => it.enter(place, design, centimeters))
}
