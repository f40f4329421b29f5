import ./world { World }

test "sales are counted over exactly the last minutes" {
  var world = World(), totals: List<Int> = [0]
  for second in 1..=400 {
    world.run_for(1)
    totals.push(world.factory.sold)
    for minutes in [1, 2] {
      expect world.history.sold_in(minutes)
        == totals[second] - totals[max(second - 60 * minutes, 0)]
    }
  }

  expect world.history.samples.size == 61
  expect world.history.samples[0].sales == totals[100] - totals[40]
}

test "the time since a sale starts again at each one" {
  var world = World(), since = 0
  for _ in 0..3600 {
    sold = world.factory.sold
    world.tick()
    since = if world.factory.sold > sold { 0 } else { since + 1 }
    expect world.history.ticks_since_sale() == since
  }

  expect world.factory.sold > 2
}

test "a floor at rest counts the pieces in a bin for each card" {
  var world = World()
  world.set_demand(0)
  world.run_for(180)

  // The 59 bins hold 152 when full. Filling the later ones left six of them begun, and short of a
  // rim, a tire, three tubes and two screws in all.
  expect world.history.samples.last() == Sample { sales: 0, stock: 152 - 7, cards: 59 }
}

test "a card stops counting just two minutes after it was removed" {
  var world = World.in_full_swing()
  _ = world.remove_card(0)
  for _ in 0..7199 { world.tick() }
  expect world.history.most_cards_in(2, world.factory) == 59
  world.tick()
  expect world.history.most_cards_in(2, world.factory) == 58
}

type Spell = add_card | remove_card | wait_ticks(u8) | wait_a_minute
type Spells = List<Spell> where it.size <= 16

test "the cards that are counted are the most of any tick in the last two minutes" (
  spells: Spells,
) {
  set_time_limit(120s)
  var world = World(), cards_by_tick = List<Int>()
  for spell in spells {
    var ticks = 0
    match spell {
      :add_card => world.add_card(2)
      :remove_card => _ = world.remove_card(2)
      :wait_ticks(some_ticks) => ticks = Int(some_ticks)
      :wait_a_minute => ticks = 3600
    }

    cards = 57 + world.factory.belts[2].issued
    for _ in 0..ticks {
      world.tick()
      cards_by_tick.push(cards)
    }

    lately = cards_by_tick[max(cards_by_tick.size - 7200, 0)..]
    expect world.history.most_cards_in(2, world.factory) == max(lately.max() else 0, cards)
  }
}
