// The world that the page shows, and all that can change it.
import ../floor/street { Demand }
import ../floor/world { World, ticks_per_second }

pub var world = World()

// The part of a tick that's left over from the last frame. It starts away from zero, so that
// jitter in the frames' times doesn't make some run two ticks and others none.
var spare_ticks = 0.5

pub fn pass_time(seconds: F64) {
  @spare_ticks += seconds * F64(ticks_per_second)
  while @spare_ticks >= 1.0 {
    @world.tick()
    @spare_ticks -= 1.0
  }
}

pub fn set_demand(demand: Demand) { @world.set_demand(demand) }
