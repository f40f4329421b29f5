// What someone can do on the floor with only a keyboard.
import test_tabs { css }
import ../looking { open_floor }

with test_tabs

test "tabbing to a bench that zooming has put out of sight leaves the floor in its place" {
  set_time_limit(240s)
  tab = open_floor()
  tab.click("Zoom in")
  tab.click("Zoom in")
  tab.focus("Bicycles")
  tab.press("tab")
  expect tab.is_focused("Shop")
  expect tab.bounding_box(css("canvas")) == tab.bounding_box(css(".stage"))
}
