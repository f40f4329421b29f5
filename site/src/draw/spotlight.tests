import shading { vec2 }
import test_tabs { css, wait }
import ../testing/acting { open_floor, run_for, touch }
import ../testing/floors { world_after }
import ../testing/looking { look, red, shows }

with test_tabs

const cog_belt = 10

// The beacon is a ring round the cause, and this is the way to the bottom of it.
const to_ring = vec2(0, 3.2)

test "the beacon rings the bin or the card that's awaited, or the middle of a belt with no cards" {
  set_time_limit(480s)
  tab = open_floor()
  run_for(tab, 7)
  touch(tab, Station.cranks.center)
  wait(500ms)
  look(tab)
  early = world_after(7)
  (belt, route) = (early.factory.belts[cog_belt], early.routes[cog_belt])
  expect tab.has_text(css(".cause"), "a bin of cogs is still on its way to the crank bench")
  expect shows(tab, route.spot(1 - F32(belt.bins[0].to_go) / F32(belt.length)).at + to_ring, red)

  run_for(tab, 28)
  touch(tab, Station.cogs.center)
  wait(500ms)
  look(tab)
  to_go = world_after(35).factory.belts[cog_belt].returning[0]
  expect tab.has_text(css(".cause"), "a card is still on its way back to the cog bench")
  expect shows(tab, route.spot(F32(to_go) / F32(belt.length)).at - vec2(0, 2.3) + to_ring, red)

  tab.click("to Cranks")
  for _ in 0..5 { tab.click("Remove a card") }
  touch(tab, Station.cogs.center)
  wait(500ms)
  look(tab)
  expect shows(tab, route.spot(0.5).at + to_ring, red)
}
