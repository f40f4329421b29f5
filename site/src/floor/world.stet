// The factory together with the floor that it stands on.
import shading { Vec2, mix }
import ../rules/belt { Belt, gives_up_least, has_moved_on, has_one_more_card, is_stretched }
import ../rules/bench { has_worked, is_same_work }
import ../rules/factory { Factory, are_same_loops, first_cards, is_ready, joins, only_changes }
import ../rules/kit { Piece }
import ./clock { ticks_per_second }
import ./history { History }
import ./plan { Station, first_belts }
import ./route { Route }
import ./street { Demand, Street, ridden_off }

// The factory knows a belt by its place in a list, which changes when another is taken up. So
// whatever has to last knows it by its two benches. `ends_of` and `place_of` go between the two.
pub data Ends { from: Station, to: Station }

// A bench's `warmth` rises toward 1.0 while it works.
pub type World {
  pub readonly factory: Factory,
  pub readonly routes: List<Route> = [],
  pub readonly street: Street = Street(),
  pub readonly warmth: List<F32>,
  pub readonly history: History = History(),
  pub readonly ticks: Int = 0,
}
  // A station's number is its bench's.
  claim @factory.benches.size == Station.all.size and @warmth.size == Station.all.size
  claim every station: Station {
    @factory.benches[Int(station)].kit.product == station.product
  }
  // Each belt has its own route, at the same place in the list.
  claim @routes.size == @factory.belts.size
    and every i, route in @routes { is_route_of(@factory.belts[i], route) }
  // One person stands in the street's queue for each rider that the shop has to serve.
  claim @street.queue.size == @factory.riders
  // Everyone who has come is on the way, in the queue, counted as turned away, or has a bicycle.
  claim ridden_off(@street) == @factory.sold
  // Only these four change the loops or their cards.
  claim every method except [lay_belt, remove_belt, add_card, remove_card] {
    are_same_loops(@factory.belts, old @factory.belts)
  }

spec fn is_route_of(belt: Belt, route: Route) -> Bool {
  belt.from == Int(route.from) and belt.to == Int(route.to) and belt.length == route.ticks()
}

// The floor of the plan, with every bin empty.
pub fn World.new() -> World {
  var world = World {
    factory: Factory(Station.all.map(station => station.product)),
    warmth: Station.all.map(_ => F32(0)),
  }

  for belt, first in first_belts() {
    world.lay_belt(first.from, first.to, first.path)
    for _ in world.factory.belts[belt].issued..first.cards { world.factory.add_card(belt) }
  }

  world
}

// The same floor once it has filled up, and bicycles are on the road.
pub fn World.in_full_swing() -> World {
  var world = World()
  world.run_for(120)
  world
}

pub fn World.tick(edit self) {
  // The plan has only one shop, so every bench that can work does.
  claim every bench, was in old @factory.benches {
    if is_ready(old @factory, bench) {
      has_worked(@factory.benches[bench], was)
    } else {
      identical(@factory.benches[bench], was)
    }
  }

  claim every i, was in old @factory.belts { has_moved_on(@factory.belts[i], was) }

  // A wait ends with each sale and at no other time, so a study and a fault can go by that.
  claim @factory.sold == old @factory.sold + Int(@street.ended_wait is not none)

  @ticks += 1
  @factory.tick()
  @history.observe(@factory)
  @street.tick(edit @factory)
  for bench, edit warmth in @warmth {
    warmth = mix(warmth, if @factory.can_work(bench) { 1 } else { 0 }, 0.06)
  }
}

// Whether a bicycle was sold in the latest tick.
pub fn World.has_just_sold(self) -> Bool { @street.ended_wait is not none }

pub fn World.run_for(edit self, seconds: Int) {
  for _ in 0..seconds * ticks_per_second { @tick() }
}

pub fn World.ends_of(self, belt: Size) -> Ends {
  claim joins(@factory.belts[belt], Int(result.from), Int(result.to))

  Ends { from: @routes[belt].from, to: @routes[belt].to }
}

// It's none if no belt joins the two benches.
pub fn World.place_of(self, ends: Ends) -> Size? {
  @factory.belt_between(Int(ends.from), Int(ends.to))
}

// ## What the user can change

pub fn World.set_paused(edit self, station: Station, is_paused: Bool) {
  claim every i, was in old @factory.benches {
    @factory.benches[i].is_paused == (if i == Int(station) { is_paused } else { was.is_paused })
      and is_same_work(@factory.benches[i], was)
  }

  claim identical(@factory.belts, old @factory.belts)

  @factory.set_paused(Int(station), is_paused)
}

pub fn World.set_demand(edit self, demand: Demand) {
  claim @street.demand == demand and identical(@factory, old @factory)

  @street.demand = demand
}

pub fn World.lay_belt(edit self, from: Station, to: Station, path: [Vec2]) {
  claim any belt in @factory.belts { joins(belt, Int(from), Int(to)) }
  claim identical(@factory.benches, old @factory.benches)

  // A new belt has just its first cards, and one that's moved keeps its cards and its bins.
  spec is_new = every was in old @factory.belts { not joins(was, Int(from), Int(to)) }
  claim @factory.belts.size == old @factory.belts.size + Int(is_new)
  claim if is_new {
    @factory.belts.last() is some(laid) and laid.free == laid.issued == first_cards
  }

  claim every i, was in old @factory.belts {
    if joins(was, Int(from), Int(to)) { is_stretched(@factory.belts[i], was) }
  }

  // Every other belt keeps its cards, its bins and its route.
  claim @routes.size >= old @routes.size and every i, was in old @factory.belts {
    joins(was, Int(from), Int(to))
      or identical(@factory.belts[i], was) and identical(@routes[i], (old @routes)[i])
  }

  route = Route.between(from, to, path)
  known = @place_of(Ends { from, to })
  @factory.lay_belt(Int(from), Int(to), route.ticks())
  if known is some(belt) { @routes[belt] = route } else { @routes.push(route) }
}

pub fn World.add_card(edit self, belt: Size) {
  claim has_one_more_card(@factory.belts[belt], (old @factory.belts)[belt])
  claim only_changes(@factory, old @factory, belt)

  @factory.add_card(belt)
}

// These two return the pieces that had to be scrapped.
pub fn World.remove_card(edit self, belt: Size) -> List<Piece> {
  claim @factory.belts[belt].issued == max((old @factory.belts)[belt].issued - 1, 0)
  claim gives_up_least(@factory.belts[belt], (old @factory.belts)[belt], result)
  claim only_changes(@factory, old @factory, belt)

  @factory.remove_card(belt)
}

pub fn World.remove_belt(edit self, belt: Size) -> List<Piece> {
  claim identical(@factory.belts, (old @factory.belts).without(belt))
  claim identical(@factory.benches, old @factory.benches)

  _ = @routes.remove(belt)
  @factory.remove_belt(belt)
}
