// The world that the page shows, and all that can change it.
import ../floor/street { Demand }
import ../floor/world { World, ticks_per_second }

pub table Speed | label: Str | factor: F64 {
  stopped       | "Stop"     | 0.0
  normal        | "Run"      | 1.0
  fast          | "Fast"     | 4.0
}

pub var world = World.in_full_swing()
pub var speed = Speed.normal

// The part of a tick that's left over from the last frame. It starts away from zero, so that
// jitter in the frames' times doesn't make some run two ticks and others none.
var spare_ticks = 0.5

pub fn pass_time(seconds: F64) {
  @spare_ticks += seconds * @speed.factor * F64(ticks_per_second)
  while @spare_ticks >= 1.0 {
    @world.tick()
    @spare_ticks -= 1.0
  }
}

pub fn set_demand(demand: Demand) { @world.set_demand(demand) }

pub fn set_speed(chosen: Speed) { @speed = chosen }

pub fn start_over() { @world = World() }
