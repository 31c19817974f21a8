// The controls for the board's shape, and for the item that's selected.
import ./sliding { RangeInput }
import ../basket { Item }
import ../bench { spot_name }
import ../design {
  Bend, Fitting, Spread, Spring, Tilt, all_spots, least_bend, most_bend, most_spread, most_tilt,
}
import ../dragging
import ../workshop

pub view Settings() {
  <section class="card" aria-label="Shape">
    <Slider
      label="Nose bend"
      least={least_bend}
      most={most_bend}
      degrees={dragging.preview.nose}
      on.slide={workshop.bend_nose(Bend(value))}
    />
    <Slider
      label="Legs open"
      least={0}
      most={most_spread}
      degrees={dragging.preview.legs}
      on.slide={workshop.spread_legs(Spread(value))}
    />
  </section>
  <section class="card item-settings" aria-label="Selected item" tabindex="-1">
    if workshop.selected is some(item) and workshop.design.fittings.get(item) is some(fitting) {
      <ItemSettings key={item} item={item} fitting={fitting}/>
    } else {
      <h2>"Raid the basket"</h2>
      <p>
        "Drag a thing onto the board, or click it. Pick one that's aboard to move it, tilt it or put it back."
      </p>
      <p>"The board has to tip forward enough to be caught, without burying its nose."</p>
    }
  </section>
}

view ItemSettings(item: Item, fitting: Fitting) {
  live spots = all_spots().filter(spot => workshop.design.has_room(item, spot))

  fn move_to(name: Str) {
    if @spots.first_where(spot => spot_name(spot) == name) is some(spot) {
      workshop.attach(item, spot)
    }
  }

  <div class="heading">
    <h2>{item.label}</h2>
    <small>"{item.kilograms} kg · {item.liters} L"</small>
  </div>
  <p>{item.kind.purpose}</p>
  <div class="placing">
    <select aria-label="Place" value={spot_name(fitting.spot)} on.change={move_to(value)}>
      for spot in @spots key spot_name(spot) {
        <option value={spot_name(spot)}>{spot_name(spot)}</option>
      }
    </select>
    <button on.click={workshop.detach(item)}>"Put back"</button>
  </div>
  if item.can_tilt() {
    <Slider
      label="Tilt"
      least={-most_tilt}
      most={most_tilt}
      degrees={fitting.tilt}
      on.slide={workshop.tilt(item, Tilt(value))}
    />
  }
  if item == :iron { <SpringChoice/> }
}

view SpringChoice() {
  <div class="heading">
    <span aria-hidden="true">"Spring"</span>
    <div class="segmented" role="group" aria-label="Spring">
      for spring in Spring.all {
        <button
          class="small"
          aria-pressed={workshop.design.spring == spring}
          on.click={workshop.set_spring(spring)}
        >
          {spring.label}
        </button>
      }
    </div>
  </div>
}

view Slider(label: Str, least: Int, most: Int, degrees: Int, on.slide: Int) {
  <div class="slider">
    <span aria-hidden="true">{label}</span>
    <RangeInput
      label={label}
      least={least}
      most={most}
      position={degrees}
      on.slide={on.slide(value)}
      on.let_go={workshop.release_dial()}
    />
    <output>"{degrees}°"</output>
  </div>
}
