// Shows how the board would float, and follows a drag that hasn't been let go yet.
import browser
import ../art/bath_scene { draw_bath }
import ../art/brush { Brush, animate }
import ../bath { Bath }
import ../craft { Craft }
import ../dragging

live craft = Craft(dragging.preview)
live bath = Bath(@craft)

fn paint(brush: Brush, seconds: F64) { draw_bath(brush, dragging.preview, @bath.pose, seconds) }

pub view BathTest() {
  <section class="card bath" aria-label="Bath test">
    <div class="heading">
      <h2>"Bath test"</h2>
      <span role="status" class.bad={@bath.flotation != :floats}>{@bath.summary()}</span>
    </div>
    <canvas
      id="bath"
      role="img"
      aria-label="The board in calm water"
      on.mount={await animate(element, paint)}
    ></canvas>
    <p>
      "Weighs {@craft.kilograms().to_fixed(1)} kg, and can float {@craft.liters().to_fixed(1)} kg"
    </p>
  </section>
}
