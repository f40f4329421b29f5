// A time study, which watches the world and begins afresh whenever the floor is set up differently.
import shading { Vec2 }
import ../floor/clock { ticks_per_minute, ticks_per_second }
import ../floor/plan { Station }
import ../floor/street { Demand }
import ../floor/world { World }
import ./tally { Tally, has_counted }
import ./trail { Trail, follow }

// A shorter study has no trail, and isn't kept to compare with.
const least_ticks = 30 * ticks_per_second

// All that a user can change about the floor. The last two have an item for each belt.
data Setup {
  demand: Demand,
  pauses: List<Bool>,
  cards: List<Int>,
  routes: List<(Station, Station, List<Vec2>)>,
}

// Times are in seconds, and a figure with nothing to go on is none.
pub data Figures { length: F64?, sales_a_minute: F64?, stock: F64?, wait: F64? }

// `earlier` is the last study before this one that was long enough.
pub type Study { setup: Setup, pub readonly tally: Tally, pub readonly earlier: Figures? = none }

pub fn Study.new(world: World) -> Study {
  Study { setup: setup_of(world), tally: Tally(world.factory) }
}

fn setup_of(world: World) -> Setup {
  Setup {
    demand: world.street.demand,
    pauses: world.factory.benches.map(bench => bench.is_paused),
    cards: world.factory.belts.map(belt => Int(belt.issued)),
    routes: world.routes.map(route => (route.from, route.to, route.points)),
  }
}

// Call this after each of the world's ticks.
pub fn Study.observe(edit self, world: World) {
  claim has_counted(@tally, old @tally, world.factory, world.street.ended_wait)
  claim identical(self, Study { ..old self, tally: @tally })

  @tally.count(world.factory, world.street.ended_wait)
}

// Call this after anything that the user does to the world, which may have changed nothing.
pub fn Study.notice_change(edit self, world: World) {
  if setup_of(world) == @setup { return }
  earlier = if @is_long_enough() { some(@figures()) } else { @earlier }
  self = Study { ..Study(world), earlier }
}

fn Study.is_long_enough(self) -> Bool { @tally.ticks() >= least_ticks }

// It's none while the study is still measuring.
pub fn Study.trail(self, world: World, start: Station) -> Trail? {
  require @tally.is_for(world.factory)
  claim (result is none) == (@tally.ticks() < 30 * 60)

  if @is_long_enough() { follow(world.factory, @tally, Int(start)) } else { none }
}

pub fn Study.figures(self) -> Figures {
  ticks = @tally.ticks()
  Figures {
    length: if ticks > 0 { ratio(ticks, ticks_per_second) } else { none },
    sales_a_minute: ratio(@tally.sales * ticks_per_minute, ticks),
    stock: ratio(@tally.stock, ticks),
    wait: ratio(@tally.waited, @tally.sales * ticks_per_second),
  }
}

fn ratio(amount: Int, count: Int) -> F64? {
  if count == 0 { none } else { F64(amount) / F64(count) }
}
