import ../rules/chain { trace }
import ../testing/floors { lay, lay_spare_wheel_belts }

fn done(world: World, touched: Station, fault: Fault? = none) -> List<Lesson> {
  Lesson.all.filter(lesson => lesson.is_done(world, trace(world.factory, Int(touched)), fault))
}

test "no lesson does itself, however many riders come" {
  var world = World.in_full_swing()
  world.set_demand(each(10, 20))
  for _ in 0..60 {
    world.run_for(5)
    for station in Station.all { expect done(world, station) == [] }
  }
}

test "pausing the screws and touching the shop does the first lesson" {
  var world = World.in_full_swing()
  world.set_paused(:screws, true)
  world.run_for(90)
  expect done(world, :shop) == [:shortage] and done(world, :screws) == []

  // The pedals' chain ends at the same bench, but it doesn't show why nothing is sold.
  expect trace(world.factory, Int(Station.pedals)).cause == :paused and done(world, :pedals) == []
}

test "sending the riders away does the second" {
  var world = World.in_full_swing()
  world.set_demand(0)
  world.run_for(90)
  expect done(world, :spokes) == [:pull]
}

test "the first lesson isn't done by pausing the dearest bench" {
  var world = World.in_full_swing()
  world.set_paused(:bicycles, true)
  world.run_for(90)
  expect done(world, :shop) == []
}

test "the second lesson isn't done by taking every card away" {
  var world = World()
  world.set_demand(0)
  for belt in 0..19 {
    while world.factory.belts[belt].issued > 0 { _ = world.remove_card(belt) }
  }

  expect done(world, :shop) == []
}

test "whichever bench is paused, only the screws and the shop do the first lesson" {
  var world = World.in_full_swing()
  paused = each(Station.all)
  world.set_paused(paused, true)
  world.run_for(120)
  for touched in Station.all {
    expect done(world, touched).has(:shortage) == (paused == :screws and touched == :shop)
  }
}

// Each way to do the second lesson's task, or to depart from it.
type Deed = as_told | leave_a_rider | pause(Station) | strip_cards(Size) | take_up(Size)

test "the second lesson is done by a touch on any bench, and only if the task was followed" {
  deed = each(
    [Deed.as_told, Deed.leave_a_rider]
      + Station.all.map(station => Deed.pause(station))
      + [10, 14, 18].flat_map(belt => [Deed.strip_cards(belt), Deed.take_up(belt)])
  )

  var world = World.in_full_swing()
  world.set_demand(0)
  world.run_for(90)
  match deed {
    :as_told => {}
    :leave_a_rider => world.set_demand(1)
    :pause(station) => world.set_paused(station, true)
    :strip_cards(belt) => for _ in 0..6 { _ = world.remove_card(belt) }
    :take_up(belt) => _ = world.remove_belt(belt)
  }

  for touched in Station.all { expect done(world, touched).has(:pull) == (deed == :as_told) }
  expect not Lesson.pull.is_done(world, none, none)
}

test "a hidden fault can be traced from the shop, wherever it is, and a card soon mends it" {
  var world = World.in_full_swing()
  belt = each(0..19)
  var fault = hide_fault(edit world, belt) else panic("the shop would miss any loop")
  chain = trace(world.factory, Int(Station.shop))
  expect chain.cause == :no_cards and chain.links.last()?.belt == belt
  expect done(world, :shop, fault: fault) == []
  world.add_card(belt)
  expect done(world, :shop, fault: fault) == []
  for _ in 0..30 * 60 {
    world.tick()
    fault.observe(world)
  }

  expect done(world, :shop, fault: fault) == [:fault]
}

test "wherever a fault is, taking its belt up and laying it again soon mends it" {
  var world = World.in_full_swing()
  belt = each(0..19)
  var fault = hide_fault(edit world, belt) else panic("the shop would miss any loop")
  _ = world.remove_belt(belt)
  expect Lesson.fault.progress(world, fault) is none
  lay(edit world, fault.from, fault.to)
  expect Lesson.fault.progress(world, fault) is not none and done(world, :shop, fault: fault) == []
  for _ in 0..30 * 60 {
    world.tick()
    fault.observe(world)
  }

  expect done(world, :shop, fault: fault) == [:fault]
}

// What a learner may do once a fault is hidden. The first three are done to the latest one's belt.
type Move =
  | give_a_card
  | take_a_card
  | take_up_or_lay
  | hide_another(u8)
  | lay_spare_belts
  | pause_or_resume_screws
  | wait_seconds(u8)
  | wait_for_a_sale

type Moves = List<Move> where it.size <= 8

fn make_move(edit world: World, edit fault: Fault, move: Move) {
  belt = world.belt_between(fault.from, fault.to)
  match move {
    :give_a_card => if belt is some(i) { world.add_card(i) }
    :take_a_card => if belt is some(i) { _ = world.remove_card(i) }
    :take_up_or_lay => if belt is some(i) {
      _ = world.remove_belt(i)
    } else {
      world.lay_belt(fault.from, fault.to, [])
    }
    :hide_another(dice) => if hide_fault(edit world, dice) is some(latest) { fault = latest }
    :lay_spare_belts => lay_spare_wheel_belts(edit world)
    :pause_or_resume_screws =>
      world.set_paused(:screws, not world.factory.benches[Int(Station.screws)].is_paused)
    :wait_seconds(_) | :wait_for_a_sale => {}
  }
}

// Makes the moves, and holds the third lesson to its rule after each of them and after each tick.
fn follow_the_third_lesson(dice: Size, moves: [Move]) {
  var world = World()
  var fault = hide_fault(edit world, dice) else panic("the shop would miss any loop")
  var has_sold_with_a_card = false
  for move in moves {
    hidden_at = world.ticks
    make_move(edit world, edit fault, move)
    if world.ticks != hidden_at { has_sold_with_a_card = false }
    expect Lesson.fault.is_done(world, none, fault) == has_sold_with_a_card

    has_a_card = world.factory.belts.any(
      belt => belt.from == Int(fault.from) and belt.to == Int(fault.to) and belt.issued > 0
    )
    seconds = match move {
      :wait_seconds(some_seconds) => Int(some_seconds) % 40
      :wait_for_a_sale => 40
      else => 0
    }

    for _ in 0..seconds * 60 {
      before = world.factory.sold
      world.tick()
      fault.observe(world)
      is_sale = world.factory.sold > before
      if is_sale and has_a_card { has_sold_with_a_card = true }
      expect Lesson.fault.is_done(world, none, fault) == has_sold_with_a_card
      if is_sale and move is :wait_for_a_sale { break }
    }
  }
}

test "whatever a learner does, the third lesson waits for a sale while the latest belt has a card" (
  dice: u8,
  moves: Moves,
) {
  set_time_limit(240s)
  follow_the_third_lesson(dice, moves)
}

test "a sale that a spare bench made doesn't count, even for a card that's added in the same tick" {
  follow_the_third_lesson(0, [:lay_spare_belts, :wait_for_a_sale, :give_a_card, :wait_for_a_sale])
}

test "no fault is hidden while the riders are still away after the second lesson" {
  var world = World.in_full_swing()
  world.set_demand(0)
  world.run_for(90)
  before = copy world
  expect hide_fault(edit world, 3) is none
  expect world.factory == before.factory and world.ticks == before.ticks
}

test "a fault isn't hidden on a belt that a spare bench makes up for" {
  var world = World.in_full_swing()
  lay_spare_wheel_belts(edit world)

  // The first belt brings spokes to the wheels, and the second brings tires.
  expect hide_fault(edit world, 0) == Fault { from: :tubes, to: :rims }
  expect trace(world.factory, Int(Station.shop)).cause == :no_cards
}

test "there's no fault to hide on a floor with no belts" {
  var world = World()
  for _ in 0..19 { _ = world.remove_belt(0) }
  expect hide_fault(edit world, 3) is none
}

test "a fault is hidden whenever an open shop has riders coming, and a loop that could serve them" {
  set_time_limit(120s)
  var world = World.in_full_swing()
  (demand, paused) = (each(1, 20), each(Station.spare_screws, :screws, :bicycles, :shop))
  world.set_demand(demand)
  world.set_paused(paused, true)
  world.run_for(each(0, 45, 100))
  expect (hide_fault(edit world, each(0, 18)) is not none) == (paused != :shop)
}

test "the floor can run lean with a card less on most loops, once it has kept that up" {
  var world = World.in_full_swing()
  for belt in 0..19 {
    if world.factory.belts[belt].part != :rim { _ = world.remove_card(belt) }
  }

  expect done(world, :shop) == []
  world.run_for(125)
  expect done(world, :shop) == [:lean]
}

test "few cards aren't lean if nothing is sold, or if the sales came before they were taken" {
  var world = World()
  world.run_for(240)
  for belt in 0..19 {
    while world.factory.belts[belt].issued > 0 { _ = world.remove_card(belt) }
  }

  expect world.history.sold_in(2) >= lean_sales and not done(world, :shop).has(:lean)
  world.run_for(125)
  expect most_cards_lately(world) == 0 and not done(world, :shop).has(:lean)
}

test "the floor is lean with 42 cards, and not with 43" {
  var world = World.in_full_swing()
  for belt in 0..19 {
    if world.factory.belts[belt].part != :rim { _ = world.remove_card(belt) }
  }

  cards = each(42, 43)
  for _ in 41..cards { world.add_card(0) }
  world.run_for(240)
  expect most_cards_lately(world) == cards
  expect done(world, :shop).has(:lean) == (cards == 42)
}

test "cards that were on the floor for only a few seconds count against running lean" {
  var world = World.in_full_swing()
  for belt in 0..19 {
    if world.factory.belts[belt].part != :rim { _ = world.remove_card(belt) }
  }

  for _ in 0..30 {
    for _ in 0..2 { world.add_card(0) }
    world.run_for(4)
    for _ in 0..2 { _ = world.remove_card(0) }
    world.run_for(1)
  }

  expect most_cards_lately(world) == 43 and done(world, :shop) == []
}

test "a card stops counting just two minutes after it was removed" {
  var world = World.in_full_swing()
  _ = world.remove_card(0)
  for _ in 0..7199 { world.tick() }
  expect most_cards_lately(world) == 59
  world.tick()
  expect most_cards_lately(world) == 58
}

type Spell = add_card | remove_card | wait_ticks(u8) | wait_a_minute
type Spells = List<Spell> where it.size <= 16

test "the cards that are counted are the most of any tick in the last two minutes" (
  spells: Spells,
) {
  set_time_limit(120s)
  var world = World(), cards_by_tick = List<Int>()
  for spell in spells {
    var ticks = 0
    match spell {
      :add_card => world.add_card(2)
      :remove_card => _ = world.remove_card(2)
      :wait_ticks(some_ticks) => ticks = Int(some_ticks)
      :wait_a_minute => ticks = 3600
    }

    cards = 57 + world.factory.belts[2].issued
    for _ in 0..ticks {
      world.tick()
      cards_by_tick.push(cards)
    }

    lately = cards_by_tick[max(cards_by_tick.size - 7200, 0)..]
    expect most_cards_lately(world) == max(lately.max() else 0, cards)
  }
}

test "the rush can't be met without the spare bench, even from the most stock that cards allow" {
  var world = World(), most_sold = 0
  for belt in 0..19 {
    for _ in 0..4 { world.add_card(belt) }
  }

  world.set_demand(20)
  world.set_paused(:shop, true)
  world.run_for(300)
  world.set_paused(:shop, false)
  for _ in 0..240 * 60 {
    world.tick()
    most_sold = max(most_sold, world.history.sold_in(2))
  }

  expect most_sold < rush_sales
}

test "the rush is met by the spare bench, with another card on each loop" {
  var world = World.in_full_swing()
  world.set_demand(20)
  lay_spare_wheel_belts(edit world)
  for belt in 0..world.factory.belts.size { world.add_card(belt) }
  world.run_for(240)
  expect done(world, :shop) == [:rush]
}
