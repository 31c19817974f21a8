// The laundry basket, with a button for each thing in it.
import browser
import ../art/items { draw_icon }
import ../basket { Item }
import ../dragging
import ../workshop

pub view Basket() {
  <section class="basket" aria-label="The basket">
    for item in Item.all {
      is_aboard = dragging.preview.has(item)
      <button
        class="plain"
        class.aboard={is_aboard}
        aria-label={if is_aboard { "{item.label}, on the board" } else { "{item.label}" }}
        aria-pressed={workshop.selected == item}
        on.click={dragging.click_button(item, event)}
        on.pointerdown={dragging.press_button(item, event)}
        on.pointermove={dragging.move(event)}
        on.pointerup={dragging.release(event)}
        on.pointercancel={dragging.cancel()}
        on.touchend={
          if browser.event_of(event.handle)?.as<TouchEvent>() is some(touch) {
            dragging.lift_finger(item, touch)
          }
        }
      >
        <ItemIcon item={item}/>
        <span>{item.label}</span>
      </button>
    }
  </section>
  if dragging.loose is some((item, at)) {
    <div class="carried" style.left="{at.x}px" style.top="{at.y}px"><ItemIcon item={item}/></div>
  }
}

pub view ItemIcon(item: Item) {
  <canvas
    class="item-icon"
    key={item}
    aria-hidden="true"
    on.mount={draw_icon(element, item)}
  ></canvas>
}
