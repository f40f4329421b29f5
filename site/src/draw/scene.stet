// Puts the picture together, from the floor up.
import browser
import graphics { Frame }
import shading { Camera2d }
import ../floor/plan { Station }
import ../floor/stroke { Stroke }
import ../floor/touch { Thing }
import ../floor/world { World }
import ../study/trail { Trail }
import ./belts { draw_belt, draw_bins, draw_loose_cards }
import ./benches { draw_bench, draw_pause_sign, draw_worklight }
import ./board { draw_board }
import ./ground { ground_color }
import ./kits { belt_being_picked, draw_kit }
import ./palette
import ./sketch { Sketch }
import ./spotlight { Spotlight, draw_belt_glow, draw_chain_glow, draw_chain_marks, draw_halo }
import ./street { draw_street }
import ./trail_marks { draw_trail, draw_trail_end }

// What the user has picked out on the floor.
pub data Highlights {
  spotlight: Spotlight,
  chosen: Thing?,
  trail: Trail? = none,
  stroke: Stroke? = none,
}

pub fn draw_scene(
  canvas: HTMLCanvasElement,
  camera: Camera2d,
  world: World,
  highlights: Highlights,
) {
  sketch = sketch_of(world, highlights)
  frame = Frame.new(canvas)
  (pixel, shade) = (camera.size.y / F32(frame.height), highlights.spotlight.shade)
  frame.render_to_screen(palette.night, (edit pass) => {
    pass.camera = camera
    pass.fill(fragment => ground_color(fragment.position_2d(), pixel).mix(palette.night, shade))
    sketch.draw(edit pass, pixel)
  })
}

fn sketch_of(world: World, highlights: Highlights) -> Sketch {
  var sketch = Sketch()
  spotlight = highlights.spotlight
  sketch.dimness = spotlight.shade
  draw_board(edit sketch, world.factory.last_sale, world.history.ticks_since_sale())
  for station in Station.all { draw_worklight(edit sketch, world, station) }

  sketch.dimness = 0
  if highlights.chosen is some(thing) and not spotlight.has_links() {
    draw_choice(edit sketch, world, thing)
  }

  draw_chain_glow(edit sketch, world, spotlight)
  if highlights.trail is some(trail) { draw_trail(edit sketch, world, trail) }
  if highlights.stroke is some(stroke) { draw_targets(edit sketch, world, stroke) }
  draw_machinery(edit sketch, world, spotlight)

  sketch.dimness = spotlight.dimness_of_bench(Int(Station.shop))
  draw_street(edit sketch, world.street)

  sketch.dimness = 0
  draw_chain_marks(edit sketch, world, spotlight)
  if highlights.trail is some(trail) { draw_trail_end(edit sketch, world, trail) }
  if highlights.stroke is some(stroke) { draw_stroke(edit sketch, stroke) }
  sketch
}

fn draw_choice(edit sketch: Sketch, world: World, thing: Thing) {
  match thing {
    :bench(station) => draw_halo(edit sketch, station, palette.chosen)
    :belt(ends) => if world.place_of(ends) is some(belt) {
      draw_belt_glow(edit sketch, world.routes[belt], palette.chosen)
    }
  }
}

// Lights the benches where the belt that's being drawn could end.
fn draw_targets(edit sketch: Sketch, world: World, stroke: Stroke) {
  for station in Station.all {
    if stroke.can_end_at(world.factory, station) {
      draw_halo(edit sketch, station, palette.working)
    }
  }
}

fn draw_stroke(edit sketch: Sketch, stroke: Stroke) {
  sketch.polyline(stroke.points, 2.4, palette.night)
  sketch.polyline(stroke.points, 1.6, palette.of_part(stroke.from.product))
}

fn draw_machinery(edit sketch: Sketch, world: World, spotlight: Spotlight) {
  for i, belt in world.factory.belts {
    sketch.dimness = spotlight.dimness_of_belt(i)
    draw_belt(edit sketch, belt, world.routes[i], world.ticks)
  }

  // Bins go above all the belts, so that none is hidden where belts cross.
  for i, belt in world.factory.belts {
    sketch.dimness = spotlight.dimness_of_belt(i)
    draw_bins(edit sketch, belt, world.routes[i], belt_being_picked(world, belt.to) == i)
  }

  for i, station in Station.all {
    sketch.dimness = spotlight.dimness_of_bench(i)
    draw_bench(edit sketch, world, station)
    draw_kit(edit sketch, world, station)
    if world.factory.benches[i].is_paused { draw_pause_sign(edit sketch, station) }
  }

  for i, belt in world.factory.belts {
    sketch.dimness = spotlight.dimness_of_belt(i)
    draw_loose_cards(edit sketch, belt, world.routes[i])
  }
}
