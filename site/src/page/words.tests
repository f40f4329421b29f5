import ../floor/world { World }
import ../rules/chain { trace }

fn cause_behind(factory: Factory, station: Station) -> Text {
  cause_in_words(factory, trace(factory, Int(station)))
}

test "each cause names the bench or the belt where it lies" {
  var factory = World().factory
  expect cause_behind(factory, :cogs) == "It's at work, and wants for nothing."
  expect cause_behind(factory, :shop) == "It's waiting for a rider."
  expect cause_behind(factory, :rims) == "And all because the tube bench is still at work."
  expect cause_behind(factory, :spare_wheels)
    == "And all because no belt leaves the spare wheel bench."

  tubes = factory.belt_between(Int(Station.tubes), Int(Station.rims)) else panic("it's planned")
  for _ in 0..200 { factory.tick() }
  expect cause_behind(factory, :rims)
    == "And all because a bin of tubes is still on its way to the rim bench."
  for _ in 0..2 { _ = factory.remove_card(tubes) }
  expect cause_behind(factory, :rims)
    == "And all because the belt from the tube bench to the rim bench has no cards."
  _ = factory.remove_belt(tubes)
  expect cause_behind(factory, :rims) == "And all because no belt brings tubes to the rim bench."
}
