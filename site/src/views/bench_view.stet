// The workshop's canvas, and the buttons that lie over it.
import browser
import icons { Icon }
import ../art/bench_scene { draw_bench }
import ../art/brush { Brush, animate }
import ../design { Design }
import ../dragging
import ../progress
import ../workshop

fn paint(brush: Brush, seconds: F64) {
  draw_bench(brush, progress.beach, dragging.preview, dragging.highlighted, seconds)
}

pub view Bench() {
  <div class="framed">
    <canvas
      id="bench"
      class="stage"
      role="img"
      aria-label="The ironing board, hanging from a washing line"
      class.can-grip={dragging.is_over_grip}
      on.pointerdown={dragging.press_bench(event)}
      on.pointermove={dragging.move(event)}
      on.pointerup={dragging.release(event)}
      on.pointercancel={dragging.cancel()}
      on.mount={await animate(element, paint)}
    ></canvas>
    <div class="tools">
      <button class="small" disabled={not workshop.can_undo} on.click={workshop.undo_change()}>
        <Icon name={icons.undo_2}/>"Undo"
      </button>
      <button class="small" disabled={not workshop.can_redo} on.click={workshop.redo_change()}>
        <Icon name={icons.redo_2}/>"Redo"
      </button>
      <button
        class="small"
        disabled={workshop.design == Design()}
        on.click={workshop.replace_design(Design())}
      >
        <Icon name={icons.eraser}/>"Strip it"
      </button>
      if progress.board_set_aside is some(set_aside) and set_aside != workshop.design {
        <button class="small" on.click={workshop.replace_design(set_aside)}>
          "Rebuild the board you set aside"
        </button>
      }
    </div>
  </div>
}
