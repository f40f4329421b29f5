import ../testing/floors { lay, lay_spare_wheel_belts }
import ./lessons { Lesson, lessons_done }

test "a hidden fault can be traced from the shop, wherever it is, and a card soon mends it" {
  var world = World.in_full_swing()
  belt = each(0..19)
  var fault = hide_fault(edit world, belt) else panic("the shop would miss any loop")
  chain = trace(world.factory, Int(Station.shop))
  expect chain.cause == :no_cards and chain.links.last()?.belt == belt
  expect lessons_done(world, :shop, fault: fault) == []
  world.add_card(belt)
  expect lessons_done(world, :shop, fault: fault) == []
  for _ in 0..30 * 60 {
    world.tick()
    fault.observe(world)
  }

  expect lessons_done(world, :shop, fault: fault) == [:fault]
}

test "wherever a fault is, taking its belt up and laying it again soon mends it" {
  var world = World.in_full_swing()
  belt = each(0..19)
  var fault = hide_fault(edit world, belt) else panic("the shop would miss any loop")
  _ = world.remove_belt(belt)
  expect Lesson.fault.progress(world, fault) is none
  lay(edit world, fault.belt.from, fault.belt.to)
  expect Lesson.fault.progress(world, fault) is not none
    and lessons_done(world, :shop, fault: fault) == []
  for _ in 0..30 * 60 {
    world.tick()
    fault.observe(world)
  }

  expect lessons_done(world, :shop, fault: fault) == [:fault]
}

// What a learner may do once a fault is hidden. The first three are done to the latest one's belt.
type Move =
  | give_a_card
  | take_a_card
  | take_up_or_lay
  | hide_another(u8)
  | lay_spare_belts
  | pause_or_resume_screws
  | wait_seconds(u8)
  | wait_for_a_sale

type Moves = List<Move> where it.size <= 8

fn make_move(edit world: World, edit fault: Fault, move: Move) {
  belt = world.place_of(fault.belt)
  match move {
    :give_a_card => if belt is some(i) { world.add_card(i) }
    :take_a_card => if belt is some(i) { _ = world.remove_card(i) }
    :take_up_or_lay => if belt is some(i) {
      _ = world.remove_belt(i)
    } else {
      world.lay_belt(fault.belt.from, fault.belt.to, [])
    }
    :hide_another(dice) => if hide_fault(edit world, dice) is some(latest) { fault = latest }
    :lay_spare_belts => lay_spare_wheel_belts(edit world)
    :pause_or_resume_screws =>
      world.set_paused(:screws, not world.factory.benches[Int(Station.screws)].is_paused)
    :wait_seconds(_) | :wait_for_a_sale => {}
  }
}

// Makes the moves, and holds the third lesson to its rule after each of them and after each tick.
fn follow_the_third_lesson(dice: Size, moves: [Move]) {
  var world = World()
  var fault = hide_fault(edit world, dice) else panic("the shop would miss any loop")
  var has_sold_with_a_card = false
  for move in moves {
    hidden_at = world.ticks
    make_move(edit world, edit fault, move)
    if world.ticks != hidden_at { has_sold_with_a_card = false }
    expect Lesson.fault.is_done(world, none, fault) == has_sold_with_a_card

    has_a_card = world.factory.belts.any(
      belt => belt.from == Int(fault.belt.from)
        and belt.to == Int(fault.belt.to)
        and belt.issued > 0
    )
    seconds = match move {
      :wait_seconds(some_seconds) => Int(some_seconds) % 40
      :wait_for_a_sale => 40
      else => 0
    }

    for _ in 0..seconds * 60 {
      before = world.factory.sold
      world.tick()
      fault.observe(world)
      is_sale = world.factory.sold > before
      if is_sale and has_a_card { has_sold_with_a_card = true }
      expect Lesson.fault.is_done(world, none, fault) == has_sold_with_a_card
      if is_sale and move is :wait_for_a_sale { break }
    }
  }
}

test "whatever a learner does, the third lesson waits for a sale while the latest belt has a card" (
  dice: u8,
  moves: Moves,
) {
  set_time_limit(240s)
  follow_the_third_lesson(dice, moves)
}

test "a sale that a spare bench made doesn't count, even for a card that's added in the same tick" {
  follow_the_third_lesson(0, [:lay_spare_belts, :wait_for_a_sale, :give_a_card, :wait_for_a_sale])
}

test "no fault is hidden while the riders are still away after the second lesson" {
  var world = World.in_full_swing()
  world.set_demand(0)
  world.run_for(90)
  before = copy world
  expect hide_fault(edit world, 3) is none
  expect world.factory == before.factory and world.ticks == before.ticks
}

test "a fault isn't hidden on a belt that a spare bench makes up for" {
  var world = World.in_full_swing()
  lay_spare_wheel_belts(edit world)

  // The first belt brings spokes to the wheels, and the second brings tires.
  expect hide_fault(edit world, 0) == Fault { belt: Ends { from: :tubes, to: :rims } }
  expect trace(world.factory, Int(Station.shop)).cause == :no_cards
}

test "there's no fault to hide on a floor with no belts" {
  var world = World()
  for _ in 0..19 { _ = world.remove_belt(0) }
  expect hide_fault(edit world, 3) is none
}

test "a fault is hidden whenever an open shop has riders coming, and a loop that could serve them" {
  set_time_limit(120s)
  var world = World.in_full_swing()
  (demand, paused) = (each(1, 20), each(Station.spare_screws, :screws, :bicycles, :shop))
  world.set_demand(demand)
  world.set_paused(paused, true)
  world.run_for(each(0, 45, 100))
  expect (hide_fault(edit world, each(0, 18)) is not none) == (paused != :shop)
}
