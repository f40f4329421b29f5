// Which belt the chain follows, where several could end a wait.
import test_tabs { BrowserTab, css, wait }
import ../floor/plan { Station, usual_path }
import ../floor/route { Route }
import ../looking { look, open_floor, run_for, shows, touch }

with test_tabs

const amber = 0xffa826
const blue = 0x6f9fdc

fn lay_belts(tab: BrowserTab, bench: Str, labels: [Str]) {
  for label in labels {
    tab.press_in(bench, "enter")
    tab.click("Lay a belt {label}")
  }
}

fn floor_with_spare_wheels() -> BrowserTab {
  tab = open_floor()
  lay_belts(tab, "Spare wheels", ["from Spokes", "from Tires", "from Rims", "to Bicycles"])
  tab
}

fn proverb_at(tab: BrowserTab, station: Station) -> List<Text> {
  touch(tab, station.center)
  wait(500ms)
  tab.texts(css(".proverb li"))
}

// A lit belt has a rim of the chain's color. This looks on the side that has no wire for cards.
fn is_lit(tab: BrowserTab, from: Station, to: Station, color: Int) -> Bool {
  spot = Route.between(from, to, usual_path(from, to)).spot(0.3)
  shows(tab, spot.at + spot.heading.perpendicular() * 2.1, color)
}

test "of three cards on their way back, the chain follows the nearest" {
  set_time_limit(120s)
  tab = open_floor()
  run_for(tab, 17)
  expect proverb_at(tab, :screws) == [
    "For want of a card, the screw waits.",
    "And all because a card is still on its way back to the screw bench.",
  ]
  look(tab)
  expect is_lit(tab, :screws, :saddles, blue) and not is_lit(tab, :screws, :handlebars, blue)
}

test "of two bins on their way, the chain follows the nearer" {
  set_time_limit(120s)
  tab = floor_with_spare_wheels()
  tab.type("Riders a minute", "20")
  run_for(tab, 55)
  expect proverb_at(tab, :bicycles) == [
    "For want of a wheel, the bicycle waits.",
    "And all because a bin of wheels is still on its way to the bicycle bench.",
  ]
  look(tab)
  expect is_lit(tab, :spare_wheels, :bicycles, amber) and not is_lit(tab, :wheels, :bicycles, amber)
}
