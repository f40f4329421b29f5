import test_tabs { BrowserTab, wait }
import ../testing/acting { open_floor, run_for, touch }
import ../testing/floors { on_bare_floor, on_cog_belt, usual_route }
import ../testing/looking { amber, look, red, shows }

with test_tabs

const lilac = 0xd9b8ff

// Points just in front of a bench, clear of its belts and its shadow.
fn in_front(station: Station) -> List<Vec2> {
  List.filled_by(6, i => station.center + vec2(F32(i) * 0.6, station.half.y + 1.8))
}

fn beside(from: Station, to: Station) -> List<Vec2> {
  route = usual_route(from, to)
  List.filled_by(6, i => {
    spot = route.spot(0.3 + F32(i) * 0.6 / route.length())
    spot.at + spot.heading.perpendicular() * 3.05
  })
}

fn is_dashed(tab: BrowserTab, points: [Vec2]) -> Bool {
  0 < points.count(at => shows(tab, at, lilac)) < points.size
}

fn has_sign(tab: BrowserTab, at: Vec2) -> Bool {
  shows(tab, at - vec2(1.3, 0), lilac) and shows(tab, at - vec2(0, 0.7), 0x0d1520)
}

test "a trail is dashed and ends at a sign, where the chain is solid and ends at a beacon" {
  set_time_limit(480s)
  tab = open_floor()
  touch(tab, Station.screws.center)
  tab.click("Pause")
  run_for(tab, 60)
  tab.click("Time study")
  touch(tab, Station.cranks.center)
  wait(1s)
  look(tab)
  for station in [Station.cranks, :pedals, :screws] { expect is_dashed(tab, in_front(station)) }
  expect is_dashed(tab, beside(:screws, :pedals)) and not is_dashed(tab, beside(:pads, :pedals))
  expect has_sign(tab, vec2(5.5, 71.5)) and not is_dashed(tab, in_front(:shop))
  expect not shows(tab, vec2(79.5, 85.9), amber) and not shows(tab, vec2(4, 77), red)

  // A bench that's not on the trail isn't dimmed.
  expect shows(tab, vec2(7.2, 55), 0x173a63)

  tab.click("Now")
  wait(1s)
  look(tab)
  expect shows(tab, vec2(79.5, 85.9), amber) and shows(tab, vec2(4, 77), red)
  expect not is_dashed(tab, beside(:screws, :pedals)) and not has_sign(tab, vec2(5.5, 71.5))
}

test "the shop's trail is lit with nothing touched, once it's measured, and can end on a loop" {
  set_time_limit(480s)
  tab = open_floor()
  tab.click("Time study")
  touch(tab, on_cog_belt)
  for _ in 0..5 { tab.click("Remove a card") }
  touch(tab, on_bare_floor)
  run_for(tab, 29)
  look(tab)
  expect not is_dashed(tab, in_front(:shop))
  run_for(tab, 60)
  look(tab)
  expect is_dashed(tab, in_front(:shop)) and is_dashed(tab, beside(:cogs, :cranks))
  expect has_sign(tab, usual_route(:cogs, :cranks).spot(0.5).at)
  expect not is_dashed(tab, in_front(:cogs))
}
