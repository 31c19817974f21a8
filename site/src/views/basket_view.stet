// The laundry basket, with a button for each thing in it.
import browser
import ../art/items { draw_icon }
import ../basket { Item }
import ../workshop

pub view Basket() {
  <section class="basket" aria-label="The basket">
    for item in Item.all {
      is_aboard = workshop.design.has(item)
      <button
        class="plain"
        class.aboard={is_aboard}
        aria-label={if is_aboard { "{item.label}, on the board" } else { "{item.label}" }}
        aria-pressed={workshop.selected == item}
        on.click={workshop.pick(item)}
      >
        <ItemIcon item={item}/>
        <span>{item.label}</span>
      </button>
    }
  </section>
}

pub view ItemIcon(item: Item) {
  <canvas
    class="item-icon"
    key={item}
    aria-hidden="true"
    on.mount={draw_icon(element, item)}
  ></canvas>
}
