// The picture of the sea, what's written over it, and the buttons that play it.
import browser
import icons { Icon }
import ./sliding { RangeInput }
import ../art/brush { Brush, animate }
import ../art/sea_scene { draw_outing }
import ../goals { meters_text }
import ../outing { Outing }
import ../replay
import ../ride { pace_percent }
import ../voyage { seconds_at }

fn paint(brush: Brush, _seconds: F64) {
  if replay.outing is some(outing) {
    draw_outing(brush, outing, replay.rival, replay.playhead, replay.shows_forces)
  }
}

pub view SeaStage(outing: Outing) {
  live pace = outing.pace(replay.frame)

  <div class="framed">
    <canvas
      id="sea"
      class="stage"
      role="img"
      aria-label="The board in the sea at {outing.beach.label}"
      on.mount={await animate(element, paint)}
    ></canvas>
    if replay.rival is some(rival) { <p class="lead">{rival.label(outing, replay.frame)}</p> }
    <div class="overlay">
      <p class="commentary" class.riding={outing.is_riding(replay.frame)}>
        {outing.commentary(replay.frame)}
      </p>
      <p class="pace" class.enough={@pace >= pace_percent}>"{@pace}% of the wave's speed"</p>
    </div>
  </div>
}

pub view Transport(outing: Outing) {
  <div class="transport">
    <div class="buttons">
      <button
        class="icon"
        aria-label={if replay.is_playing { "Pause" } else { "Play" }}
        on.click={replay.play_or_pause()}
      >
        <Icon name={if replay.is_playing { icons.pause } else { icons.play }}/>
      </button>
      <button class="small" aria-pressed={replay.is_slow} on.click={replay.toggle_slow()}>
        "Slow"
      </button>
      <button class="small" aria-pressed={replay.shows_forces} on.click={replay.toggle_forces()}>
        "Arrows"
      </button>
      <output class="clock" aria-live="off">"{seconds_at(replay.frame).to_fixed(1)} s"</output>
    </div>
    <RangeInput
      label="Time"
      least={0}
      most={outing.last_frame()}
      position={replay.frame}
      on.slide={replay.seek(value)}
    />
  </div>
}
