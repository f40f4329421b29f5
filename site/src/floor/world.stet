// The factory together with the floor that it stands on.
import shading { Vec2, mix }
import ../rules/factory { Factory }
import ../rules/kit { Piece }
import ./history { History }
import ./plan { Station, first_belts, station_at }
import ./route { Route }
import ./street { Demand, Street }

pub const ticks_per_second = 60

// A touch finds a belt if it's within this distance of the middle of it.
const belt_reach: F32 = 3.5

// Something that can be touched. A belt is known by its benches, since its place in the list
// changes when another is taken up.
pub type Thing = bench(Station) | belt(Station, Station)

// There's a route for each of the factory's belts, and a `warmth` for each bench, which rises
// toward 1.0 while the bench works.
pub type World {
  pub readonly factory: Factory,
  pub readonly routes: List<Route> = [],
  pub readonly street: Street = Street(),
  pub readonly warmth: List<F32>,
  pub readonly history: History = History(),
  pub readonly ticks: Int = 0,
}

// The floor of the plan, with every bin empty.
pub fn World.new() -> World {
  var world = World {
    factory: Factory(Station.all.map(station => station.product)),
    warmth: Station.all.map(_ => F32(0)),
  }

  for belt, first in first_belts() {
    world.lay_belt(first.from, first.to, first.path)
    for _ in world.factory.belts[belt].issued..first.cards { world.factory.add_card(belt) }
  }

  world
}

// The same floor once it has filled up, and bicycles are on the road.
pub fn World.in_full_swing() -> World {
  var world = World()
  world.run_for(120)
  world
}

pub fn World.tick(edit self) {
  @ticks += 1
  @factory.tick()
  @history.observe(@factory)
  @street.tick(edit @factory)
  for bench, edit warmth in @warmth {
    warmth = mix(warmth, if @factory.can_work(bench) { 1 } else { 0 }, 0.06)
  }
}

pub fn World.run_for(edit self, seconds: Int) {
  for _ in 0..seconds * ticks_per_second { @tick() }
}

pub fn World.belt_between(self, from: Station, to: Station) -> Size? {
  @factory.belt_between(Int(from), Int(to))
}

pub fn World.thing_at(self, point: Vec2) -> Thing? {
  if station_at(point) is some(station) { return Thing.bench(station) }
  nearest = try List.filled_by(@routes.size, i => i).min_by(i => @routes[i].distance_to(point))
  if @routes[nearest].distance_to(point) > belt_reach { return none }
  Thing.belt(Station.all[@factory.belts[nearest].from], Station.all[@factory.belts[nearest].to])
}

// ## What the user can change

pub fn World.set_paused(edit self, station: Station, is_paused: Bool) {
  @factory.set_paused(Int(station), is_paused)
}

pub fn World.set_demand(edit self, demand: Demand) { @street.demand = demand }

pub fn World.lay_belt(edit self, from: Station, to: Station, path: [Vec2]) {
  route = Route.between(from, to, path)
  known = @belt_between(from, to)
  @factory.lay_belt(Int(from), Int(to), route.ticks())
  if known is some(belt) { @routes[belt] = route } else { @routes.push(route) }
}

pub fn World.add_card(edit self, belt: Size) { @factory.add_card(belt) }

// These two return the pieces that had to be scrapped.
pub fn World.remove_card(edit self, belt: Size) -> List<Piece> { @factory.remove_card(belt) }

pub fn World.remove_belt(edit self, belt: Size) -> List<Piece> {
  _ = @routes.remove(belt)
  @factory.remove_belt(belt)
}
