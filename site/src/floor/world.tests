test "the plan has a belt wherever one fits, except at the spare benches" {
  factory = World().factory
  for from in Station.all {
    for to in Station.all {
      is_spare = [from, to].any(station => station is :spare_screws | :spare_wheels)
      has_belt = factory.belt_between(Int(from), Int(to)) is not none
      expect has_belt == (factory.can_supply(Int(from), Int(to)) and not is_spare)
    }
  }

  expect factory.belts.map(belt => Int(belt.issued)) == first_belts().map(belt => belt.cards)
}

// How many bicycles are sold in five minutes, once the floor has settled down.
fn sales_in_five_minutes(edit world: World) -> Int {
  world.run_for(120)
  before = world.factory.sold
  world.run_for(300)
  world.factory.sold - before
}

test "the floor of the plan keeps up with the usual demand" {
  var world = World()
  expect 47 <= sales_in_five_minutes(edit world) <= 53
  expect world.street.turned_away == 0
}

test "in a rush, one bench for wheels is too few, and a second one helps" {
  var world = World()
  world.set_demand(15)
  expect sales_in_five_minutes(edit world) <= 55 and world.street.turned_away > 10
  for from in [Station.spokes, :tires, :rims] { world.lay_belt(from, :spare_wheels, []) }
  world.lay_belt(:spare_wheels, :bicycles, [])
  expect sales_in_five_minutes(edit world) >= 60
}

test "the queue in the street is the factory's, and each sale rides away" {
  var world = World(), seen = Set<Int>()
  world.set_demand(each(0, 10, 20))
  for _ in 0..60 * ticks_per_second {
    world.tick()
    expect world.street.queue.size == world.factory.riders
    for cyclist in world.street.cyclists { _ = seen.add(cyclist.id) }
  }

  expect seen.size == world.factory.sold
}

test "a belt keeps its ends when its place changes" {
  var world = World()
  cogs = Ends { from: :cogs, to: :cranks }
  expect world.place_of(cogs) == 10 and world.ends_of(10) == cogs
  _ = world.remove_belt(0)
  expect world.place_of(cogs) == 9 and world.ends_of(9) == cogs
  _ = world.remove_belt(9)
  expect world.place_of(cogs) is none
}
