// The words that lie over the canvas.
import page
import shading { Vec2, vec2 }
import ../draw/board { board_center, board_half, rows }
import ../floor/plan { Station }
import ../floor/touch { Thing }
import ./camera
import ./state
import ./study_views { ShareBar }

pub view Plates() {
  <div class="plates" style.--unit="{camera.viewport.pixels_per_unit()}px">
    for station in Station.all { <NamePlate station={station}/> }
    <BoardCaptions/>
  </div>
}

// The bench whose name or bar is uppermost under the pointer. Their sizes depend on the font and
// the style sheet, so this asks the browser where they are.
pub fn plate_under(event: PointerEvent) -> Station? {
  Station.all.last_where(
    station => ["name", "bar"].any(
      kind => page.rect("#{kind}-{station.name}") is some(box)
        and box.x <= event.client_x <= box.x + box.width
        and box.y <= event.client_y <= box.y + box.height
    )
  )
}

fn front_of(station: Station) -> Vec2 { station.center + vec2(0, station.half.y) }

// A plate lets the pointer through to the canvas, and is a button for the sake of the keyboard.
view NamePlate(station: Station) {
  live place = camera.viewport.pixel_of(front_of(station))
  live is_chosen = state.chosen == Thing.bench(station)

  <button
    id="name-{station.name}"
    class="plain"
    style.left="{@place.0}px"
    style.top="{@place.1}px"
    style.--room="{camera.viewport.pixels_per_unit() * F64(station.center.x)}px"
    aria-pressed={@is_chosen}
    on.focus={camera.pan_to(front_of(station))}
    on.click={state.choose(Thing.bench(station))}
  >
    {station.label}
  </button>
  if state.mode == :study {
    <div
      id="bar-{station.name}"
      class="bar-edge"
      style.left="{@place.0}px"
      style.top="{@place.1}px"
    >
      <ShareBar station={station}/>
    </div>
  }
}

view BoardCaptions() {
  live place = camera.viewport.pixel_of(board_center + vec2(0, board_half.y))
  live sold = state.world.factory.sold
  live inside = state.world.factory.last_sale?.inside else []

  <strong style.left="{@place.0}px" style.top="{@place.1}px">
    if @sold == 0 { "No bicycle sold yet" } else { "Inside bicycle no. {@sold}" }
  </strong>
  for row in rows key row.part {
    count = @inside.count(part => part == row.part)
    if count == 0 { continue }
    <Caption
      at={board_center + row.middle + vec2(0, 4.4)}
      words={count.with_noun(row.part.name, row.part.plural)}
    />
  }
}

view Caption(at: Vec2, words: Str) {
  live place = camera.viewport.pixel_of(at)

  <span style.left="{@place.0}px" style.top="{@place.1}px">{words}</span>
}
