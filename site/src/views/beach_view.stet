// The row of beaches, and what there is to win at the chosen one.
import widgets/tabs
import ../beaches { Beach }
import ../goals { Peg, describe, meters_text }
import ../progress
import ../replay
import ../workshop

// At sea, the same board goes straight in at the new beach.
fn go_to(beach: Beach) {
  if beach == progress.beach { return }
  progress.choose_beach(beach)
  replay.move_to_beach(beach)
}

pub view BeachTabs() {
  <tabs.Tabs
    id="beaches"
    aria-label="Beaches"
    items={Beach.all}
    selected={progress.beach}
    on.select={go_to(value)}
  >
    view label(beach) {
      <span class="beach-name">{beach.label}</span>
      <span class="pegs" role="img" aria-label="{pegs_won(beach)} of 3 pegs">
        for peg in Peg.all { <ClothesPeg is_won={replay.logbook.has_won(beach, peg)}/> }
      </span>
    }
  </tabs.Tabs>
}

fn pegs_won(beach: Beach) -> Int { Peg.all.count(peg => replay.logbook.has_won(beach, peg)) }

pub view ClothesPeg(is_won: Bool) {
  <svg class="peg" class.won={is_won} viewBox="0 0 24 10" aria-hidden="true">
    <path d="M1 1l22 2v2H11zM1 9l22-2V5H11z"/>
    <circle cx="12" cy="5" r="2"/>
  </svg>
}

pub view Goals() {
  live beach = progress.beach

  fn rebuild_best() {
    workshop.replace_design(replay.logbook.best(@beach)?.design else return)
    replay.leave()
  }

  <section class="card goals" aria-label="Pegs to win">
    <p>{@beach.blurb}</p>
    <ul>
      for peg in Peg.all {
        is_won = replay.logbook.has_won(@beach, peg)
        <li class.won={is_won}>
          <ClothesPeg is_won={is_won}/>
          {describe(@beach, peg)}
          if is_won { <span class="sr-only">" (won)"</span> }
        </li>
      }
    </ul>
    if replay.logbook.best(@beach) is some(best) {
      <div class="heading">
        <p class="best">"Best here: " <b>{meters_text(best.centimeters)}</b></p>
        if best.design != workshop.design {
          <button class="link" on.click={rebuild_best()}>"Rebuild that board"</button>
        }
      </div>
    }
  </section>
}
