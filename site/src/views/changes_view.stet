// What has changed since a board's rival.
import ../changes { changes }
import ../design { Design }
import ../dragging
import ../progress

pub view Changes(number: Int, before: Design, after: Design) {
  <div class="changes">
    <h2>"Since try {number}"</h2>
    <ul>
      for change in changes(before, after) key change.words() { <li>{change.words()}</li> }
    </ul>
  </div>
}

// Like the bath test, this follows a drag that hasn't been let go yet.
pub view WorkshopChanges() {
  if progress.tries.rival(dragging.preview) is some(rival) {
    <section class="card" aria-label="What's changed">
      <Changes number={rival.number} before={rival.design} after={dragging.preview}/>
    </section>
  }
}
