// How far the board has ridden, and once that's settled, how it ended.
import icons { Icon }
import ./changes_view { Changes }
import ../advice { advice }
import ../goals { Peg, meters_text, wins }
import ../outing { Outing }
import ../replay
import ../rival { margin_text }
import ../sharing
import ../workshop
import ../ride { pace_percent }

pub view Result(outing: Outing) {
  // Once it's settled, the whole distance stays up while the replay is wound back.
  live frame = if replay.is_settled { outing.last_frame() } else { replay.frame }

  <section class="card result" aria-label="Result">
    <p class="distance">{meters_text(outing.centimeters_by(@frame))}</p>
    <div class="verdict" role="status">
      if replay.is_settled {
        if not replay.is_friends_board { <News outing={outing}/> }
        <h2>{outing.verdict.headline}</h2>
        <p>{advice(outing.verdict, outing.beach, outing.design)}</p>
        if replay.rival is some(rival) {
          <p class="margin">
            {margin_text(
              outing.voyage.centimeters(),
              rival.number,
              rival.outing.voyage.centimeters(),
            )}
          </p>
          <Changes number={rival.number} before={rival.outing.design} after={outing.design}/>
        }
      } else {
        <p>
          "A ride counts while the board is on one wave's face with its nose clear, and has at least {pace_percent}% of that wave's speed. It has to hold on for a second."
        </p>
      }
    </div>
    <div class="row">
      if not replay.is_settled {
        <button class="small" on.click={replay.seek(outing.settling_frame())}>
          "Skip to the result"
        </button>
      } else if not replay.is_friends_board {
        <button class="small" on.click={sharing.copy_link(outing)}>
          <Icon name={icons.link}/>"Copy a link to this ride"
        </button>
      }
    </div>
  </section>
  if replay.is_friends_board { <FriendsBoard outing={outing}/> }
}

view FriendsBoard(outing: Outing) {
  fn tinker() {
    workshop.take_friends_board(outing.design)
    replay.leave()
  }

  <section class="card" aria-label="A friend's board">
    <p>"This board came in a link. Yours is still on the line."</p>
    <button class="small" on.click={tinker()}>"Tinker with this one instead"</button>
  </section>
}

view News(outing: Outing) {
  live centimeters = outing.voyage.centimeters()
  live before = replay.logbook_at_launch
  live new_pegs = Peg.all.count(
    peg => wins(outing.beach, peg, outing.design, @centimeters)
      and not @before.has_won(outing.beach, peg)
  )

  <div class="news">
    if @centimeters > @before.longest(outing.beach) { <span>"New best"</span> }
    if @new_pegs > 0 { <span>"{@new_pegs.with_noun("peg", "pegs")} won"</span> }
  </div>
}
