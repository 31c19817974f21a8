import browser
import ../art/bench_scene { draw_bench }
import ../art/brush { animate }
import ../design { Bend, Spread, least_bend, most_bend, most_spread }
import ../workshop

pub view Bench() {
  <canvas
    id="bench"
    class="stage"
    role="img"
    aria-label="The ironing board, hanging from a washing line"
    on.mount={
      await animate(element, (brush, seconds) => draw_bench(brush, :cove, workshop.design, seconds))
    }
  ></canvas>
}

pub view Shaping() {
  <section class="card" aria-label="Shape">
    <Slider
      label="Nose bend"
      least={least_bend}
      most={most_bend}
      degrees={workshop.design.nose}
      on.slide={workshop.bend_nose(Bend(value))}
    />
    <Slider
      label="Legs open"
      least={0}
      most={most_spread}
      degrees={workshop.design.legs}
      on.slide={workshop.spread_legs(Spread(value))}
    />
  </section>
}

view Slider(label: Str, least: Int, most: Int, degrees: Int, on.slide: Int) {
  <div class="slider">
    <span aria-hidden="true">{label}</span>
    <input
      type="range"
      aria-label={label}
      min={least}
      max={most}
      value={degrees}
      on.input={on.slide(value)}
    />
    <output>"{degrees}°"</output>
  </div>
}
