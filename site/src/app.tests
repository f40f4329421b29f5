import shading { vec2 }
import test_tabs { css, open_tab, wait }
import ./floor/plan { Station }
import ./floor/world { World }
import ./testing/acting { open_floor, open_page, run_for, touch }
import ./testing/floors { belt_of, on_bare_floor, world_after }
import ./testing/looking { amber, blue, look, shows }
import ./testing/reading { floor_figures, has_passed, lines }

with test_tabs

const paper = 0xfff6dc

test "a browser with no GPU is told so" {
  tab = open_tab("/")
  wait(100ms)
  expect tab.is_visible("This page needs a browser that has WebGPU.")
}

test "the page draws again after its GPU is taken away" {
  set_time_limit(120s)
  tab = open_page()
  tab.lose_gpu(missing_for: 1s)
  wait(3s)
  look(tab)
  expect shows(tab, vec2(7.2, 55), 0x173a63)
}

test "an empty floor has benches, workers, lamps, names, belts and free cards" {
  set_time_limit(120s)
  tab = open_floor()
  look(tab)
  expect shows(tab, on_bare_floor, 0x1d2c3c) and shows(tab, vec2(2, 114), 0x3b4756)
  expect shows(tab, vec2(7.2, 55), 0x173a63) and shows(tab, vec2(12, 50.5), 0xf4ead2)
  expect tab.count(css(".plates > button")) == 17 and tab.is_visible("Spare screws")

  // One bench has no card, one is at work, and one is short of parts.
  expect shows(tab, vec2(19, 52.5), blue)
  expect shows(tab, vec2(19, 71.5), 0x55e08a)
  expect shows(tab, vec2(166.5, 40), amber)

  // A bench with no pieces shows the ghost of its product.
  expect shows(tab, vec2(114, 8.8), 0x35619a) and shows(tab, vec2(109, 8.8), 0x173a63)

  // The belt for handlebars has its four cards at its start.
  expect shows(tab, vec2(85, 62.05), 0x364726)
  expect shows(tab, vec2(73.9, 59), paper) and shows(tab, vec2(77.5, 59), paper)
  expect not shows(tab, vec2(78.9, 59), paper)
}

test "bins, their parts and the returning cards are drawn where the rules have them" {
  set_time_limit(120s)
  (tab, world) = (open_floor(), world_after(35))
  run_for(tab, 35)
  look(tab)
  index = belt_of(world, :cogs, :cranks)
  (belt, route) = (world.factory.belts[index], world.routes[index])
  expect belt.bins.size >= 2 and belt.returning.size >= 1
  for bin in belt.bins {
    at = route.spot(1 - F32(bin.to_go) / F32(belt.length)).at
    expect shows(tab, at + vec2(0.75, 0), 0xf0a35e) and shows(tab, at - vec2(1.7, 1.5), paper)
  }

  for to_go in belt.returning {
    expect shows(tab, route.spot(F32(to_go) / F32(belt.length)).at - vec2(0, 2), paper)
  }

  // Both pads show in the full bin that waits at the bench for saddles.
  expect shows(tab, vec2(84.5, 76.3), 0xff7f6b) and shows(tab, vec2(84.5, 74.7), 0xff7f6b)

  // The bench for screws has just opened a bin for the pedals.
  expect shows(tab, vec2(22.9, 81.7), 0x10161f)

  // The fourth bicycle is on its bench, with a violet frame and both its tires.
  expect shows(tab, vec2(151.5, 49.7), 0x9d7bff)
  expect shows(tab, vec2(142.7, 60.9), 0xa58cf0) and shows(tab, vec2(159.2, 60.9), 0xa58cf0)
}

test "riders wait at the shop's door, and leave on bicycles of their own colors" {
  set_time_limit(480s)
  (tab, street) = (open_floor(), world_after(35).street)
  look(tab)
  expect shows(tab, vec2(146.6, 112), 0x3b4756)
  run_for(tab, 35)
  look(tab)
  expect street.queue.size == 3 and street.cyclists.map(cyclist => cyclist.serial) == [0, 1]
  expect shows(tab, vec2(street.queue[1].x - 0.5, 112), 0xaa99f8)
  expect shows(tab, vec2(street.cyclists[0].x + 1.8, 123.45), 0xf2545b)
  expect shows(tab, vec2(street.cyclists[1].x + 1.8, 122.25), 0x3fd0c9)
}

test "the board lays out the parts of the last bicycle, and the figures add up" {
  set_time_limit(120s)
  tab = open_floor()
  expect floor_figures(tab) == ["0", "0", "0", "59"] and tab.is_visible("No bicycle sold yet")
  run_for(tab, 33)
  look(tab)
  expect tab.is_visible("Inside bicycle no. 2")
  expect tab.texts(css(".plates > span"))
    == ["12 spokes", "9 tubes", "5 screws", "3 pads", "2 tires", "1 cog"]

  // The ninth tube is there, and there's no tenth.
  expect shows(tab, vec2(169.1, 10), 0x45d6c0) and shows(tab, vec2(171, 10), 0x14202f)
  stock = world_after(33).factory.belts
    .sum(belt => belt.bins.sum(bin => bin.pieces.size) + (belt.filling?.size else 0))
  expect floor_figures(tab) == ["2", "{stock}", "0", "59"]
}

test "README.md's example runs as it's shown, however long the learner waits" {
  set_time_limit(240s)
  tab = open_floor()
  touch(tab, Station.screws.center)
  for control in ["Pause", "Fast"] { tab.click(control) }
  wait(15s)
  touch(tab, Station.shop.center)
  for _ in 0..10 {
    expect lines(tab) == [
      "For want of a bicycle, the rider waits.",
      "For want of a crank, the bicycle waits.",
      "For want of a pedal, the crank waits.",
      "For want of a screw, the pedal waits.",
      "And all because the screw bench is paused.",
    ]

    wait(3s)
  }

  expect has_passed(tab, 1) and tab.is_visible("No bicycle sold yet")
  touch(tab, Station.screws.center)
  tab.click("Resume")
  wait(10s)
  expect not tab.is_visible("No bicycle sold yet")
}

test "the page opens with bicycles already being sold, and survives being poked at random" {
  set_time_limit(240s)
  tab = open_page()
  expect tab.is_visible("Inside bicycle no. 17")
  tab.run_random_steps(25)
}

test "a rider who finds the queue full is counted, and walks home under a cloud" {
  set_time_limit(120s)
  var world = World(), seconds = 0
  world.set_paused(:shop, true)
  world.set_demand(20)
  while not world.street.leaving.any(walker => walker.x < 176) {
    world.run_for(1)
    seconds += 1
  }

  tab = open_floor()
  tab.press_in("Shop", "enter")
  tab.click("Pause")
  tab.type("Riders a minute", "20")
  run_for(tab, seconds)
  look(tab)
  expect floor_figures(tab)[2] == "{world.street.turned_away}"
  expect shows(tab, vec2(world.street.leaving[0].x + 0.5, 106.9), 0x848d94)
}
