import shading { vec2 }
import ../floor/world { World }
import ../rules/chain { trace }
import ../testing/floors { belt_of, floor_with_spare_wheels }

fn cause_behind(factory: Factory, station: Station) -> Text {
  cause_in_words(factory, trace(factory, Int(station)))
}

fn proverb_at(world: World, station: Station) -> List<Text> {
  links = trace(world.factory, Int(station)).links
  links.map(link => link_in_words(link)) + [cause_behind(world.factory, station)]
}

test "each cause names the bench or the belt where it lies" {
  var factory = World().factory
  expect cause_behind(factory, :cogs) == "It's at work, and wants for nothing."
  expect cause_behind(factory, :shop) == "It's waiting for a rider."
  expect cause_behind(factory, :rims) == "And all because the tube bench is still at work."
  expect cause_behind(factory, :spare_wheels)
    == "And all because no belt leaves the spare wheel bench."

  tubes = factory.belt_between(Int(Station.tubes), Int(Station.rims)) else panic("it's planned")
  for _ in 0..200 { factory.tick() }
  expect cause_behind(factory, :rims)
    == "And all because a bin of tubes is still on its way to the rim bench."
  for _ in 0..2 { _ = factory.remove_card(tubes) }
  expect cause_behind(factory, :rims)
    == "And all because the belt from the tube bench to the rim bench has no cards."
  _ = factory.remove_belt(tubes)
  expect cause_behind(factory, :rims) == "And all because no belt brings tubes to the rim bench."
}

test "a bench with no card is traced past a paused customer, to a bin that's on its way" {
  var world = floor_with_spare_wheels()
  world.set_paused(:wheels, true)
  world.run_for(16)
  expect proverb_at(world, :tires) == [
    "For want of a card, the tire waits.",
    "For want of a rim, the spare wheel waits.",
    "And all because a bin of rims is still on its way to the spare wheel bench.",
  ]
}

test "the pedals are traced to the spare screws while the screws are paused" {
  var world = World()
  for to in [Station.handlebars, :saddles, :pedals] { world.lay_belt(:spare_screws, to, []) }
  world.set_paused(:screws, true)
  world.run_for(23)
  expect proverb_at(world, :pedals) == [
    "For want of a screw, the pedal waits.",
    "And all because the spare screw bench is still at work.",
  ]
}

test "a shop with no rider is blamed before a paused bench that has a spare" {
  var world = floor_with_spare_wheels()
  world.set_paused(:wheels, true)
  world.set_demand(0)
  world.run_for(120)
  expect proverb_at(world, :tires) == [
    "For want of a card, the tire waits.",
    "For want of a card, the spare wheel waits.",
    "For want of a card, the bicycle waits.",
    "And all because no rider is at the shop.",
  ]
}

test "when a bench and its spare are both paused, the one whose belt was laid first is blamed" {
  var world = floor_with_spare_wheels()
  world.set_paused(:wheels, true)
  world.set_paused(:spare_wheels, true)
  world.run_for(120)
  expect proverb_at(world, :shop) == [
    "For want of a bicycle, the rider waits.",
    "For want of a wheel, the bicycle waits.",
    "And all because the wheel bench is paused.",
  ]
}

test "a bin or a card is said to be going to the right bench, from either end of its belt" {
  var world = World()
  cogs = belt_of(world, :cogs, :cranks)
  for _ in 0..4 { _ = world.remove_card(cogs) }
  world.run_for(5)
  for station in [Station.cogs, :cranks] {
    expect cause_behind(world.factory, station)
      == "And all because a bin of cogs is still on its way to the crank bench."
  }

  // The crank bench soon wants another cog, but its card has a long way back.
  world.lay_belt(:cogs, :cranks, [vec2(13, 108), vec2(170, 108), vec2(170, 5), vec2(130, 5)])
  while world.factory.benches[Int(Station.cranks)].made == 0 { world.tick() }
  world.run_for(1)
  for station in [Station.cogs, :cranks] {
    expect cause_behind(world.factory, station)
      == "And all because a card is still on its way back to the cog bench."
  }
}
