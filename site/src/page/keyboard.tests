// What someone can do on the floor with only a keyboard.
import test_tabs { css, wait }
import ../floor/plan { Station }
import ../testing/acting { open_floor }
import ../testing/reading { heading, is_within }

with test_tabs

test "tabbing to a bench that zooming has put out of sight leaves the floor in its place" {
  set_time_limit(240s)
  tab = open_floor()
  tab.click("Zoom in")
  tab.click("Zoom in")
  tab.focus("Bicycles")
  tab.press("tab")
  expect tab.is_focused("Shop")
  expect tab.bounding_box(css("canvas")) == tab.bounding_box(css(".stage"))
}

test "at any zoom, on a desk or a phone, the bench that has the focus is in sight" {
  set_time_limit(480s)
  tab = open_floor()
  for (width, height) in [(1200, 640), (390, 800)] {
    tab.resize(width, height)
    wait(500ms)
    stage = tab.bounding_box(css(".stage"))
    for _ in 0..3 {
      tab.click("Zoom in")
      for station in Station.all {
        tab.focus(station.label)
        expect is_within(tab.bounding_box(station.label), stage)
        expect tab.bounding_box(css("canvas")) == stage
      }
    }

    tab.click("Show all")
  }
}

test "Escape lets go of a bench or a belt, as a touch on the bare floor does" {
  set_time_limit(240s)
  tab = open_floor()
  tab.press_in("Wheels", "enter")
  expect heading(tab) == "Wheels"
  tab.press("escape")
  expect heading(tab) is none and tab.is_visible("Short of a part")

  // The button that's pressed here goes away, and takes the focus with it.
  tab.press_in("Wheels", "enter")
  tab.press_in("to Bicycles", "enter")
  expect heading(tab) == "Wheels → Bicycles"
  tab.press("escape")
  expect heading(tab) is none
}

test "the arrows pan a zoomed floor, as a drag does, unless they're meant for the slider" {
  set_time_limit(240s)
  tab = open_floor()
  tab.press_in("Zoom in", "enter")
  before = tab.bounding_box("Frames")
  tab.press("down")
  tab.press("left")
  tab.press_in("Riders a minute", "right")

  // Each moves by a tenth of the canvas.
  after = tab.bounding_box("Frames")
  expect (after.x - before.x).round() == 88.0 and (after.y - before.y).round() == -64.0
}

test "plus, minus and zero zoom the floor" {
  set_time_limit(240s)
  tab = open_floor()
  tab.press_in("Frames", "+")
  expect tab.is_enabled("Zoom out")
  tab.press("-")
  expect tab.is_disabled("Zoom out")
  for key in ["+", "+", "0"] { tab.press(key) }
  expect tab.is_disabled("Zoom out")
}
