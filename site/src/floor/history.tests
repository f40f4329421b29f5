import ./world { World }

test "sales are counted over exactly the last minutes" {
  var world = World(), totals: List<Int> = [0]
  for second in 1..=400 {
    world.run_for(1)
    totals.push(world.factory.sold)
    for minutes in [1, 2] {
      expect world.history.sold_in(minutes)
        == totals[second] - totals[max(second - 60 * minutes, 0)]
    }
  }

  expect world.history.samples.size == 61 and world.history.recent(2).size == 25
  expect world.history.samples[0].sales == totals[100] - totals[40]
}
