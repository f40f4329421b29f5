import ./world { World }

test "sales are counted over exactly the last minutes" {
  var world = World(), totals: List<Int> = [0]
  for second in 1..=400 {
    world.run_for(1)
    totals.push(world.factory.sold)
    for minutes in [1, 2] {
      expect world.history.sold_in(minutes)
        == totals[second] - totals[max(second - 60 * minutes, 0)]
    }
  }

  expect world.history.samples.size == 61
  expect world.history.samples[0].sales == totals[100] - totals[40]
}

test "the time since a sale starts again at each one" {
  var world = World(), since = 0
  for _ in 0..3600 {
    sold = world.factory.sold
    world.tick()
    since = if world.factory.sold > sold { 0 } else { since + 1 }
    expect world.history.ticks_since_sale() == since
  }

  expect world.factory.sold > 2
}

test "a floor at rest counts the pieces in a bin for each card" {
  var world = World()
  world.set_demand(0)
  world.run_for(180)

  // The 59 bins hold 152 when full. Filling the later ones left six of them begun, and short of a
  // rim, a tire, three tubes and two screws in all.
  expect world.history.samples.last() == Sample { sales: 0, stock: 152 - 7, cards: 59 }
}
