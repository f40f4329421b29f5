// What someone can do on the floor with only a keyboard.
import test_tabs { BoundingBox, css, wait }
import ../floor/plan { Station }
import ../looking { open_floor }

with test_tabs

fn is_within(inner: BoundingBox, outer: BoundingBox) -> Bool {
  outer.x <= inner.x <= outer.x + outer.width - inner.width
    and outer.y <= inner.y <= outer.y + outer.height - inner.height
}

test "tabbing to a bench that zooming has put out of sight leaves the floor in its place" {
  set_time_limit(240s)
  tab = open_floor()
  tab.click("Zoom in")
  tab.click("Zoom in")
  tab.focus("Bicycles")
  tab.press("tab")
  expect tab.is_focused("Shop")
  expect tab.bounding_box(css("canvas")) == tab.bounding_box(css(".stage"))
}

test "at any zoom, on a desk or a phone, the bench that has the focus is in sight" {
  set_time_limit(480s)
  tab = open_floor()
  for (width, height) in [(1200, 640), (390, 800)] {
    tab.resize(width, height)
    wait(500ms)
    stage = tab.bounding_box(css(".stage"))
    for _ in 0..3 {
      tab.click("Zoom in")
      for station in Station.all {
        tab.focus(station.label)
        expect is_within(tab.bounding_box(station.label), stage)
        expect tab.bounding_box(css("canvas")) == stage
      }
    }

    tab.click("Show all")
  }
}
