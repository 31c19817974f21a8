// Lift, drag and balance along the voyage. Dragging on a chart moves the replay.
import browser
import ./sliding { watch_finger }
import ../art/brush { Brush, animate }
import ../art/chart { draw_chart, share_of_time_at }
import ../gauges { Gauge }
import ../outing { Outing }
import ../replay

fn paint(brush: Brush, gauge: Gauge) {
  if replay.outing is some(outing) {
    draw_chart(brush, gauge, outing, replay.rival?.outing, replay.frame, replay.seen)
  }
}

pub view Charts(outing: Outing) {
  <section class="charts" aria-label="Lift, drag and balance">
    for gauge in Gauge.all {
      <div class="gauge">
        <Readings gauge={gauge} outing={outing}/>
        <Chart gauge={gauge} last_frame={outing.last_frame()}/>
      </div>
    }
    <p class="key">
      if replay.rival is some(rival) { <small>"The faint lines are try {rival.number}"</small> }
      <span>"The ride"</span>" "<span>"Nose buried"</span>
    </p>
  </section>
}

view Readings(gauge: Gauge, outing: Outing) {
  <div class="readings">
    <h2>{gauge.label}</h2>
    <ul>
      for trace in gauge.traces() {
        <li>
          <i style.background-color={trace.color}></i>
          "{trace.label} "
          <b>{trace.reading(outing.frame(replay.frame))}</b>
        </li>
      }
    </ul>
  </div>
}

view Chart(gauge: Gauge, last_frame: Int) {
  live finger = watch_finger()
  var is_held = false

  fn scrub(event: PointerEvent) {
    if not @is_held or @finger.may_scroll { return }
    replay.seek((share_of_time_at(event.x, event.width) * F64(last_frame)).round().to_int_clamped())
  }

  <canvas
    id="chart-{gauge.name}"
    role="img"
    aria-label="{gauge.label} through the voyage"
    on.pointerdown={
      if event.button != 0 { return }
      @is_held = true
      @finger.press(event)
      scrub(event)
    }
    on.pointermove={
      @finger.move(event)
      scrub(event)
    }
    on.pointerup={
      @finger.lift()
      scrub(event)
      @is_held = false
    }
    on.pointercancel={@is_held = false}
    on.mount={await animate(element, (brush, _) => paint(brush, gauge))}
  ></canvas>
}
