// Puts the picture together, from the floor up.
import browser
import graphics { Frame }
import shading { Camera2d }
import ../floor/plan { Station }
import ../floor/world { World }
import ./belts { draw_belt, draw_bins, draw_loose_cards }
import ./benches { draw_bench, draw_worklight }
import ./ground { ground_color }
import ./kits { belt_being_picked, draw_kit }
import ./palette
import ./sketch { Sketch }
import ./street { draw_street }

pub fn draw_scene(canvas: HTMLCanvasElement, camera: Camera2d, world: World) {
  sketch = sketch_of(world)
  frame = Frame.new(canvas)
  pixel = camera.size.y / F32(frame.height)
  frame.render_to_screen(palette.night, (edit pass) => {
    pass.camera = camera
    pass.fill(fragment => ground_color(fragment.position_2d(), pixel))
    sketch.draw(edit pass, pixel)
  })
}

fn sketch_of(world: World) -> Sketch {
  var sketch = Sketch()
  for station in Station.all { draw_worklight(edit sketch, world, station) }
  for i, belt in world.factory.belts {
    draw_belt(edit sketch, belt, world.routes[i], world.ticks)
    draw_bins(edit sketch, belt, world.routes[i], belt_being_picked(world, belt.to) == i)
  }

  for station in Station.all { draw_bench(edit sketch, world, station) }
  for station in Station.all { draw_kit(edit sketch, world, station) }
  for i, belt in world.factory.belts { draw_loose_cards(edit sketch, belt, world.routes[i]) }
  draw_street(edit sketch, world.street)
  sketch
}
