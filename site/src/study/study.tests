import shading { vec2 }
import ../floor/fault { hide_fault }
import ../floor/plan { usual_path }

pub fn watch(edit study: Study, edit world: World, ticks: Int) {
  for _ in 0..ticks {
    world.tick()
    study.observe(world)
  }
}

pub fn study_four_minutes(edit world: World) -> Study {
  var study = Study(world)
  watch(edit study, edit world, 4 * 3600)
  study
}

const dashes = Figures { length: none, sales_a_minute: none, stock: none, wait: none }

test "a new study has seen nothing, however long the floor has run" {
  study = Study(World.in_full_swing())
  expect study.figures() == dashes and study.earlier is none and not study.is_long_enough()
}

test "the figures are those of the last two minutes, or of as much as was seen" {
  var world = World.in_full_swing(), study = Study(world)
  var stocks = List<Int>(), waits = List<Size?>()
  seconds = each(20, 120, 200)
  for _ in 0..seconds * 60 {
    watch(edit study, edit world, 1)
    stocks.push(world.history.sample(world.factory).stock)
    waits.push(world.street.ended_wait)
  }

  length = min(seconds, 120)
  first = (seconds - length) * 60
  served = waits[first..].filter_map(wait => wait.map(ticks => Int(ticks)))
  expect study.figures() == Figures {
    length: F64(length),
    sales_a_minute: F64(served.size * 60) / F64(length),
    stock: F64(stocks[first..].sum()) / F64(length * 60),
    wait: F64(served.sum()) / F64(served.size * 60),
  }

  expect length < 120 or served.size == world.history.sold_in(2)
}

test "a wait that began before the study counts in full" {
  var world = World.in_full_swing()
  world.set_paused(:shop, true)
  world.run_for(100)
  world.set_paused(:shop, false)
  var study = Study(world)
  watch(edit study, edit world, 60)
  expect study.tally.sales == 1 and study.figures().wait is some(wait) and wait > 90.0
}

// What a user can do, whether or not it changes anything.
type Deed =
  | demand(Demand)
  | pause(Bool)
  | add_card(Size)
  | remove_card(Size)
  | take_up(Size)
  | lay(Station, Station, List<Vec2>)
  | hide_a_fault

test "a study begins afresh when a card, a belt, a pause or the demand changes, and only then" {
  (deed, is_change) = each([
    (Deed.demand(11), true),
    (Deed.demand(10), false),
    (Deed.pause(true), true),
    (Deed.pause(false), false),
    (Deed.add_card(1), true),
    (Deed.add_card(0), false),
    (Deed.remove_card(1), true),
    (Deed.remove_card(2), false),
    (Deed.take_up(2), true),
    (Deed.lay(:spare_screws, :pedals, []), true),
    (Deed.lay(:tubes, :frames, []), true),
    (Deed.lay(:tubes, :frames, usual_path(:tubes, :frames).map(at => at + vec2(0, 0.1))), true),
    (Deed.lay(:tubes, :frames, usual_path(:tubes, :frames)), false),
    (Deed.hide_a_fault, true),
  ])

  // The first belt can take no more cards, and the third has none.
  var world = World()
  world.add_card(0)
  for _ in 0..2 { _ = world.remove_card(2) }
  var study = Study(world)
  watch(edit study, edit world, 1800)
  before = copy study
  match deed {
    :demand(riders) => world.set_demand(riders)
    :pause(is_paused) => world.set_paused(:cogs, is_paused)
    :add_card(belt) => world.add_card(belt)
    :remove_card(belt) => _ = world.remove_card(belt)
    :take_up(belt) => _ = world.remove_belt(belt)
    :lay(from, to, path) => world.lay_belt(from, to, path)
    :hide_a_fault => _ = hide_fault(edit world, 0)
  }

  study.notice_change(world)
  if is_change {
    expect study.figures() == dashes and study.earlier == before.figures()
  } else {
    expect study == before
  }

  watch(edit study, edit world, 1)
  expect study.tally.ticks() == if is_change { 1 } else { 1801 }
}

test "the earlier study is the last that reached 30 seconds" {
  var world = World(), study = Study(world)
  for demand, (ticks, kept) in [(1799, none), (2400, some(40.0)), (1799, 40.0), (1800, 30.0)] {
    watch(edit study, edit world, ticks)
    world.set_demand(demand)
    study.notice_change(world)
    expect study.earlier?.length == kept
  }
}

test "a world that's watched runs just as one that isn't" {
  var watched = World(), alone = World(), study = Study(watched)
  watch(edit study, edit watched, 150 * 60)
  alone.run_for(150)
  expect watched == alone
}

test "there's no trail until the study is 30 seconds long" {
  var world = World(), study = Study(world)
  watch(edit study, edit world, 1799)
  expect study.trail(world, :shop) is none
  watch(edit study, edit world, 1)
  expect study.trail(world, :shop) is not none
}
