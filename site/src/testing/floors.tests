// Floors for tests to start from, and places on them. Each belt here follows its usual path.
import shading { vec2 }
import ../floor/plan { Station, usual_path }
import ../floor/route { Route }
import ../floor/world { Ends, World }

// No bench or belt of the plan is near this.
pub const on_bare_floor = vec2(120, 33)

// This is on the belt from Cogs to Cranks.
pub const on_cog_belt = vec2(70, 104.5)

pub fn usual_route(from: Station, to: Station) -> Route {
  Route.between(from, to, usual_path(from, to))
}

pub fn belt_of(world: World, from: Station, to: Station) -> Size {
  world.place_of(Ends { from, to }) else panic("there's no such belt")
}

pub fn lay(edit world: World, from: Station, to: Station) {
  world.lay_belt(from, to, usual_path(from, to))
}

pub fn lay_spare_wheel_belts(edit world: World) {
  for from in [Station.spokes, :tires, :rims] { lay(edit world, from, :spare_wheels) }
  lay(edit world, :spare_wheels, :bicycles)
}

pub fn floor_with_spare_wheels() -> World {
  var world = World()
  lay_spare_wheel_belts(edit world)
  world
}

// Every belt that fits, with those of the spare benches last.
pub fn floor_with_every_belt() -> World {
  var world = World()
  for from in Station.all {
    for to in Station.all {
      if world.factory.can_supply(Int(from), Int(to)) { lay(edit world, from, to) }
    }
  }

  world
}

// What the page's world should be after `open_floor` and `run_for`, if nothing was touched.
pub fn world_after(seconds: Int) -> World {
  var world = World()
  world.run_for(seconds)
  world
}
