import ./world { World }

test "riders line up evenly from the door, and the rest are counted and walk out of sight" {
  var world = World()
  world.set_paused(:shop, true)
  world.set_demand(20)
  world.run_for(120)
  world.set_demand(0)
  world.run_for(30)
  street = world.street
  expect street.queue.map(walker => walker.id) == [0, 1, 2, 3, 4, 5, 6, 7]
  for place, walker in street.queue {
    expect (walker.x - (143 + 3.6 * F32(place))).abs() < 0.01 and not walker.is_moving
  }

  expect 37 <= street.arrivals <= 43 and street.turned_away == street.arrivals - 8
  expect street.coming.is_empty() and street.leaving.is_empty()
}

test "once nobody comes, everyone rides out of sight" {
  var world = World.in_full_swing()
  expect not world.street.cyclists.is_empty()
  world.set_demand(0)
  world.run_for(90)
  expect world.street.cyclists.is_empty() and world.street.queue.is_empty()
  expect world.factory.sold == world.street.arrivals
}

test "a rider's wait runs from the tick of joining the queue to the tick of the sale" {
  var world = World(), joined = List<Int>()
  world.set_demand(each(3, 10, 20))
  for tick in 0..7200 {
    sold = world.factory.sold
    world.tick()
    if world.factory.sold + world.factory.riders > joined.size { joined.push(tick) }
    expect world.street.ended_wait
      == if world.factory.sold > sold { some(tick - joined[sold]) } else { none }
  }

  expect world.factory.sold >= 4
}
