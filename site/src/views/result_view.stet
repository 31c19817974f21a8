// How far the board has ridden.
import ../goals { meters_text }
import ../outing { Outing }
import ../replay

pub view Result(outing: Outing) {
  <section class="card result" aria-label="Result">
    <p class="distance">{meters_text(outing.centimeters_by(replay.frame))}</p>
  </section>
}
