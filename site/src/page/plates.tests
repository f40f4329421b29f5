import test_tabs { BoundingBox, css, wait }
import ../testing/acting { open_floor, run_for }
import ../testing/reading { bar_of, is_within }

with test_tabs

// Boxes that only touch are apart.
fn are_apart(a: BoundingBox, b: BoundingBox) -> Bool {
  across = min(a.x + a.width, b.x + b.width) - max(a.x, b.x)
  down = min(a.y + a.height, b.y + b.height) - max(a.y, b.y)
  across < 0.1 or down < 0.1
}

test "on a phone, each name and bar is large enough to read, in sight, and clear of the rest" {
  set_time_limit(240s)
  tab = open_floor()
  tab.resize(390, 800)
  tab.click("Time study")
  run_for(tab, 31)
  tab.type("Riders a minute", "11")
  run_for(tab, 1)
  wait(500ms)
  names = Station.all.map(station => tab.bounding_box(station.label))
  bars = Station.all.map(station => tab.bounding_box(bar_of(station)))

  // That's a line of type of 11 pixels, with its padding.
  expect names.all(name => name.height >= 13.5)
  expect bars.all(bar => bar.width > 39.9 and bar.height > 6.9)

  (boxes, stage) = (names + bars + [tab.bounding_box("Zoom in")], tab.bounding_box(css(".stage")))
  for i, box in boxes {
    expect is_within(box, stage) and boxes[..i].all(other => are_apart(box, other))
  }

  // The earlier study is still beside this one.
  expect not tab.overflows_horizontally(css("aside"))
  expect tab.bounding_box(css("td", text: "0:31")).y == tab.bounding_box(css("td", text: "0:01")).y
}
