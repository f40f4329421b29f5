// A touch chooses what the learner sees under their finger.
import test_tabs { BoundingBox, BrowserTab, css }
import ../floor/plan { Station }
import ../looking { click_at, heading, open_page, run_for, swipe, tap_at }

with test_tabs

fn middle_of(box: BoundingBox) -> (F64, F64) { (box.x + box.width / 2.0, box.y + box.height / 2.0) }

fn open_phone() -> BrowserTab {
  tab = open_page(size: (390, 800), has_touch_screen: true)
  tab.click("Stop")
  tab
}

test "a click on a bar gives its bench's shares and trail, and finds the belt when the bar has gone" {
  set_time_limit(240s)
  tab = open_page(size: (1280, 800))
  run_for(tab, 40)
  tab.click("Time study")
  click_at(tab, 267.0, 563.0)
  expect heading(tab) == "Pads" and tab.is_visible("The trail from Pads")
  shares = tab.texts(css(".shares li")).join(", ")
  expect tab.count(css(".bar[aria-label='Pads: {shares}']")) == 1

  tab.click("Now")
  click_at(tab, 267.0, 563.0)
  expect heading(tab) == "Screws → Pedals"
}

test "on a phone, a name or a bar is touched, and not the floor, belt or bench under it" {
  set_time_limit(240s)
  tab = open_phone()
  tap_at(tab, 57.0, 151.0)
  expect heading(tab) == "Spare screws"
  tap_at(tab, 108.0, 158.0)
  expect heading(tab) == "Handlebars"
  tap_at(tab, 216.0, 58.0)
  expect heading(tab) == "Spare wheels"
  tab.click("Time study")
  tap_at(tab, 107.0, 84.0)
  expect heading(tab) == "Tires"
}

test "on a phone, a drag from the end of a name lays a belt" {
  set_time_limit(240s)
  tab = open_phone()
  swipe(tab, (62.0, 151.0), middle_of(tab.bounding_box(Station.handlebars.label)))
  expect heading(tab) == "Spare screws → Handlebars"
}
