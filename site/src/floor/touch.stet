// What a touch finds, which is whatever the learner sees on top: a name or a bar, then a bench,
// then a belt.
import shading { Vec2 }
import ./plan { Station, station_at }
import ./world { Ends, World }

// A touch that's on no track finds the nearest belt, if it's within this distance of its middle.
const belt_reach: F32 = 3.5

// Something that can be touched.
pub type Thing = bench(Station) | belt(Ends)

// `plate` is the bench whose name or bar lies over that place on the floor. Only the page can tell.
pub data Touch { at: Vec2, plate: Station? = none }

pub fn Touch.bench(self) -> Station? { @plate else station_at(@at) }

pub fn Touch.thing(self, world: World) -> Thing? {
  if @bench() is some(station) { return Thing.bench(station) }
  belt = top_belt(world, @at) else try nearest_belt(world, @at)
  Thing.belt(world.ends_of(belt))
}

// Belts are drawn in the order of their list, so the last is on top.
fn top_belt(world: World, at: Vec2) -> Size? {
  world.routes.find_last_where(route => route.is_on_track(at))
}

fn nearest_belt(world: World, at: Vec2) -> Size? {
  distances = world.routes.map(route => route.rough_distance_to(at))
  least = try distances.min()
  if least > belt_reach { none } else { distances.find(least) }
}
