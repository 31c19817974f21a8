// What has changed since a board's rival.
import widgets/toasts
import ../bench { spot_name }
import ../changes { Change, StrapTaken, changes }
import ../design { Design }
import ../dragging
import ../progress
import ../replay
import ../workshop

pub view Changes(number: Int, before: Design, after: Design) {
  <div class="changes as-text">
    <h2>"Since try {number}"</h2>
    <ul>
      for change in changes(before, after) key change.words() { <li>{change.words()}</li> }
    </ul>
  </div>
}

// There's one notice at a time, since a pile of them would cover the list.
action explain(taken: StrapTaken) {
  restart if running

  text = "{taken.holder.label} is on that strap ({spot_name(taken.spot)}). Move it first."
  if await toasts.show_with_button(text, "Select it", kind: :warning) {
    workshop.select(taken.holder)
  }
}

// The notice is out of date once the board has been changed or launched.
task withdraw_notice {
  restart on workshop.design, replay.outing is none

  explain.stop()
}

// Like the bath test, this follows a drag that hasn't been let go yet.
pub view WorkshopChanges() {
  // The board is all that's saved, so no try, pin, best, peg or board that's set aside is touched.
  claim never uses Storage.set except [progress.save_design]

  fn press(change: Change, before: Design) {
    // A drag would otherwise be dropped on a board that has changed.
    dragging.cancel()
    workshop.take_back(change, before) catch taken { explain(taken) }
  }

  if progress.tries.rival(dragging.preview) is some(rival) {
    // The card takes the focus from a button that goes. Each try has its own buttons, so that a key
    // that's held down can't go on to take back the next try's change.
    <section class="card" aria-label="What's changed" tabindex="-1">
      <div class="changes as-buttons" key={rival.number}>
        <div class="heading">
          <h2>"Since try {rival.number}"</h2>
          <small id="changes-hint">"Press one to take it back."</small>
        </div>
        <ul>
          for change in changes(rival.design, dragging.preview) key change.words() {
            <li>
              <button
                class="plain"
                aria-describedby="changes-hint"
                on.click={press(change, rival.design)}
              >
                {change.words()}
              </button>
            </li>
          }
        </ul>
      </div>
    </section>
  }
}
