import ../rules/chain { trace }
import ../testing/floors { lay_spare_wheel_belts }

pub fn lessons_done(world: World, touched: Station, fault: Fault? = none) -> List<Lesson> {
  Lesson.all.filter(lesson => lesson.is_done(world, trace(world.factory, Int(touched)), fault))
}

test "no lesson does itself, however many riders come" {
  var world = World.in_full_swing()
  world.set_demand(each(10, 20))
  for _ in 0..60 {
    world.run_for(5)
    for station in Station.all { expect lessons_done(world, station) == [] }
  }
}

test "pausing the screws and touching the shop does the first lesson" {
  var world = World.in_full_swing()
  world.set_paused(:screws, true)
  world.run_for(90)
  expect lessons_done(world, :shop) == [:shortage] and lessons_done(world, :screws) == []

  // The pedals' chain ends at the same bench, but it doesn't show why nothing is sold.
  expect trace(world.factory, Int(Station.pedals)).cause == :paused
    and lessons_done(world, :pedals) == []
}

test "sending the riders away does the second" {
  var world = World.in_full_swing()
  world.set_demand(0)
  world.run_for(90)
  expect lessons_done(world, :spokes) == [:pull]
}

test "the first lesson isn't done by pausing the dearest bench" {
  var world = World.in_full_swing()
  world.set_paused(:bicycles, true)
  world.run_for(90)
  expect lessons_done(world, :shop) == []
}

test "the second lesson isn't done by taking every card away" {
  var world = World()
  world.set_demand(0)
  for belt in 0..19 {
    while world.factory.belts[belt].issued > 0 { _ = world.remove_card(belt) }
  }

  expect lessons_done(world, :shop) == []
}

test "whichever bench is paused, only the screws and the shop do the first lesson" {
  var world = World.in_full_swing()
  paused = each(Station.all)
  world.set_paused(paused, true)
  world.run_for(120)
  for touched in Station.all {
    expect lessons_done(world, touched).has(:shortage) == (paused == :screws and touched == :shop)
  }
}

// Each way to do the second lesson's task, or to depart from it.
type Deed = as_told | leave_a_rider | pause(Station) | strip_cards(Size) | take_up(Size)

test "the second lesson is done by a touch on any bench, and only if the task was followed" {
  deed = each(
    [Deed.as_told, Deed.leave_a_rider]
      + Station.all.map(station => Deed.pause(station))
      + [10, 14, 18].flat_map(belt => [Deed.strip_cards(belt), Deed.take_up(belt)])
  )

  var world = World.in_full_swing()
  world.set_demand(0)
  world.run_for(90)
  match deed {
    :as_told => {}
    :leave_a_rider => world.set_demand(1)
    :pause(station) => world.set_paused(station, true)
    :strip_cards(belt) => for _ in 0..6 { _ = world.remove_card(belt) }
    :take_up(belt) => _ = world.remove_belt(belt)
  }

  for touched in Station.all {
    expect lessons_done(world, touched).has(:pull) == (deed == :as_told)
  }

  expect not Lesson.pull.is_done(world, none, none)
}

test "the floor can run lean with a card less on most loops, once it has kept that up" {
  var world = World.in_full_swing()
  for belt in 0..19 {
    if world.factory.belts[belt].part != :rim { _ = world.remove_card(belt) }
  }

  expect lessons_done(world, :shop) == []
  world.run_for(125)
  expect lessons_done(world, :shop) == [:lean]
}

test "few cards aren't lean if nothing is sold, or if the sales came before they were taken" {
  var world = World()
  world.run_for(240)
  for belt in 0..19 {
    while world.factory.belts[belt].issued > 0 { _ = world.remove_card(belt) }
  }

  expect world.history.sold_in(2) >= lean_sales and not lessons_done(world, :shop).has(:lean)
  world.run_for(125)
  expect most_cards_lately(world) == 0 and not lessons_done(world, :shop).has(:lean)
}

test "the floor is lean with 42 cards, and not with 43" {
  var world = World.in_full_swing()
  for belt in 0..19 {
    if world.factory.belts[belt].part != :rim { _ = world.remove_card(belt) }
  }

  cards = each(42, 43)
  for _ in 41..cards { world.add_card(0) }
  world.run_for(240)
  expect most_cards_lately(world) == cards
  expect lessons_done(world, :shop).has(:lean) == (cards == 42)
}

test "cards that were on the floor for only a few seconds count against running lean" {
  var world = World.in_full_swing()
  for belt in 0..19 {
    if world.factory.belts[belt].part != :rim { _ = world.remove_card(belt) }
  }

  for _ in 0..30 {
    for _ in 0..2 { world.add_card(0) }
    world.run_for(4)
    for _ in 0..2 { _ = world.remove_card(0) }
    world.run_for(1)
  }

  expect most_cards_lately(world) == 43 and lessons_done(world, :shop) == []
}

test "running lean goes by the cards of just the last two minutes" {
  var world = World()
  world.tick()
  _ = world.remove_card(0)
  for (seconds, cards) in [(119, 59), (1, 58)] {
    world.run_for(seconds)
    expect Lesson.lean.progress(world, none) is some(words) and words.ends_with("{cards} cards.")
  }
}

test "the rush can't be met without the spare bench, even from the most stock that cards allow" {
  var world = World(), most_sold = 0
  for belt in 0..19 {
    for _ in 0..4 { world.add_card(belt) }
  }

  world.set_demand(20)
  world.set_paused(:shop, true)
  world.run_for(300)
  world.set_paused(:shop, false)
  for _ in 0..240 * 60 {
    world.tick()
    most_sold = max(most_sold, world.history.sold_in(2))
  }

  expect most_sold < rush_sales
}

test "the rush is met by the spare bench, with another card on each loop" {
  var world = World.in_full_swing()
  world.set_demand(20)
  lay_spare_wheel_belts(edit world)
  for belt in 0..world.factory.belts.size { world.add_card(belt) }
  world.run_for(240)
  expect lessons_done(world, :shop) == [:rush]
}
