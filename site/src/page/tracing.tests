// Which belt is lit, where several could end a wait. words.tests has cases that need no picture.
import test_tabs { BrowserTab, wait }
import ../floor/plan { Station }
import ../testing/acting { open_floor, open_floor_with_spare_wheels, run_for, touch }
import ../testing/looking { amber, blue, has_beacon, is_lit, look }
import ../testing/reading { lines }

with test_tabs

fn proverb_at(tab: BrowserTab, station: Station) -> List<Text> {
  touch(tab, station.center)
  wait(500ms)
  lines(tab)
}

test "of three cards on their way back, the chain follows the nearest" {
  set_time_limit(480s)
  tab = open_floor()
  run_for(tab, 17)
  expect proverb_at(tab, :screws) == [
    "For want of a card, the screw waits.",
    "And all because a card is still on its way back to the screw bench.",
  ]
  look(tab)
  expect is_lit(tab, :screws, :saddles, blue) and not is_lit(tab, :screws, :handlebars, blue)
}

test "of two bins on their way, the chain follows the nearer" {
  set_time_limit(480s)
  tab = open_floor_with_spare_wheels()
  tab.type("Riders a minute", "20")
  run_for(tab, 55)
  expect proverb_at(tab, :bicycles) == [
    "For want of a wheel, the bicycle waits.",
    "And all because a bin of wheels is still on its way to the bicycle bench.",
  ]
  look(tab)
  expect is_lit(tab, :spare_wheels, :bicycles, amber) and not is_lit(tab, :wheels, :bicycles, amber)
}

test "the shop is traced to the spare bench that's building its wheel, and not to the paused one" {
  set_time_limit(480s)
  tab = open_floor_with_spare_wheels()
  tab.press_in("Wheels", "enter")
  tab.click("Pause")
  run_for(tab, 45)
  expect proverb_at(tab, :shop) == [
    "For want of a bicycle, the rider waits.",
    "For want of a wheel, the bicycle waits.",
    "And all because the spare wheel bench is still at work.",
  ]
  look(tab)
  expect is_lit(tab, :spare_wheels, :bicycles, amber) and not is_lit(tab, :wheels, :bicycles, amber)
  expect has_beacon(tab, :spare_wheels) and not has_beacon(tab, :wheels)
}
