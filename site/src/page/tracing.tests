// Which belt is lit, where several could end a wait. words.tests has cases that need no picture.
import shading { vec2 }
import test_tabs { BrowserTab, css, wait }
import ../floor/plan { Station }
import ../looking { look, open_floor, run_for, shows, touch }
import ../testing/floors { usual_route }

with test_tabs

const amber = 0xffa826
const blue = 0x6f9fdc
const red = 0xff4d55

pub fn open_floor_with_spare_wheels() -> BrowserTab {
  tab = open_floor()
  for label in ["from Spokes", "from Tires", "from Rims", "to Bicycles"] {
    tab.press_in("Spare wheels", "enter")
    tab.click("Lay a belt {label}")
  }

  tab
}

fn proverb_at(tab: BrowserTab, station: Station) -> List<Text> {
  touch(tab, station.center)
  wait(500ms)
  tab.texts(css(".proverb li"))
}

// A lit belt has a rim of the chain's color. This looks on the side that has no wire for cards.
pub fn is_lit(tab: BrowserTab, from: Station, to: Station, color: Int) -> Bool {
  spot = usual_route(from, to).spot(0.3)
  shows(tab, spot.at + spot.heading.perpendicular() * 2.1, color)
}

// The beacon is a ring round the bench, and this looks at its left side.
pub fn has_beacon(tab: BrowserTab, station: Station) -> Bool {
  shows(tab, station.center - vec2(station.half.x + 1.5, 0), red)
}

test "of three cards on their way back, the chain follows the nearest" {
  set_time_limit(480s)
  tab = open_floor()
  run_for(tab, 17)
  expect proverb_at(tab, :screws) == [
    "For want of a card, the screw waits.",
    "And all because a card is still on its way back to the screw bench.",
  ]
  look(tab)
  expect is_lit(tab, :screws, :saddles, blue) and not is_lit(tab, :screws, :handlebars, blue)
}

test "of two bins on their way, the chain follows the nearer" {
  set_time_limit(480s)
  tab = open_floor_with_spare_wheels()
  tab.type("Riders a minute", "20")
  run_for(tab, 55)
  expect proverb_at(tab, :bicycles) == [
    "For want of a wheel, the bicycle waits.",
    "And all because a bin of wheels is still on its way to the bicycle bench.",
  ]
  look(tab)
  expect is_lit(tab, :spare_wheels, :bicycles, amber) and not is_lit(tab, :wheels, :bicycles, amber)
}

test "the shop is traced to the spare bench that's building its wheel, and not to the paused one" {
  set_time_limit(480s)
  tab = open_floor_with_spare_wheels()
  tab.press_in("Wheels", "enter")
  tab.click("Pause")
  run_for(tab, 45)
  expect proverb_at(tab, :shop) == [
    "For want of a bicycle, the rider waits.",
    "For want of a wheel, the bicycle waits.",
    "And all because the spare wheel bench is still at work.",
  ]
  look(tab)
  expect is_lit(tab, :spare_wheels, :bicycles, amber) and not is_lit(tab, :wheels, :bicycles, amber)
  expect has_beacon(tab, :spare_wheels) and not has_beacon(tab, :wheels)
}
