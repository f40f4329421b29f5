// A touch chooses what the learner sees under their finger.
import test_tabs { BoundingBox, BrowserTab, css }
import ../floor/plan { Station }
import ../floor/world { World }
import ../testing/acting {
  click_at, drag_between, open_floor_with_spare_wheels, open_page, run_for, swipe, tap_at, touch,
}
import ../testing/floors { floor_with_every_belt }
import ../testing/reading { bar_of, heading }
import ./viewport { Viewport }

with test_tabs

fn middle_of(box: BoundingBox) -> (F64, F64) { (box.x + box.width / 2.0, box.y + box.height / 2.0) }

fn open_phone() -> BrowserTab {
  tab = open_page(size: (390, 800), has_touch_screen: true)
  tab.click("Stop")
  tab
}

test "a click on a bar gives its bench's shares and trail, and finds the belt when the bar has gone" {
  set_time_limit(240s)
  tab = open_page(size: (1280, 800))
  run_for(tab, 40)
  tab.click("Time study")
  click_at(tab, 267.0, 563.0)
  expect heading(tab) == "Pads" and tab.is_visible("The trail from Pads")
  shares = tab.texts(css(".shares li")).join(", ")
  expect tab.count(css(".bar[aria-label='Pads: {shares}']")) == 1

  tab.click("Now")
  click_at(tab, 267.0, 563.0)
  expect heading(tab) == "Screws → Pedals"
}

test "on a phone, a name or a bar is touched, and not the floor, belt or bench under it" {
  set_time_limit(240s)
  tab = open_phone()
  tap_at(tab, 57.0, 151.0)
  expect heading(tab) == "Spare screws"
  tap_at(tab, 108.0, 158.0)
  expect heading(tab) == "Handlebars"
  tap_at(tab, 216.0, 58.0)
  expect heading(tab) == "Spare wheels"
  tab.click("Time study")
  tap_at(tab, 107.0, 84.0)
  expect heading(tab) == "Tires"
}

test "on a phone, a drag from the end of a name lays a belt" {
  set_time_limit(240s)
  tab = open_phone()
  swipe(tab, (62.0, 151.0), middle_of(tab.bounding_box(Station.handlebars.label)))
  expect heading(tab) == "Spare screws → Handlebars"
}

// Places from just inside a box's left end to just inside its right.
fn along(box: BoundingBox, count: Int, y: F64) -> List<(F64, F64)> {
  List.filled_by(count, i => (box.x + 1.0 + (box.width - 2.0) * F64(i) / F64(count - 1), y))
}

fn dot_at(x: F64, y: F64) -> BoundingBox { BoundingBox { x, y, width: 0.01, height: 0.01 } }

test "at any size and zoom, each name and bar that's in sight chooses its bench, out to its edges" {
  set_time_limit(480s)
  (size, zooms) = each(((1280, 800), 0), ((1280, 800), 1), ((390, 800), 0), ((844, 390), 2))
  tab = open_page(size: size)
  tab.click("Stop")
  tab.click("Time study")
  for _ in 0..zooms { tab.click("Zoom in") }
  stage = tab.bounding_box(css(".stage"))
  buttons = ["Zoom in", "Zoom out", "Show all"].map(label => tab.bounding_box(label))
  var touches = 0

  // No bench is touched twice running, so that a touch which did nothing would be noticed.
  for place in 0..3 {
    for targets in [Station.all.map(it => Text(it.label)), Station.all.map(it => bar_of(it))] {
      for i, station in Station.all {
        box = tab.bounding_box(targets[i])
        (x, y) = along(box, 3, box.y + 1.0 + (box.height - 2.0) * F64(place) / 2.0)[place]
        if not dot_at(x, y).overlaps(stage) or buttons.any(it => it.overlaps(dot_at(x, y))) {
          continue
        }

        click_at(tab, x, y)
        expect heading(tab) == station.label
        touches += 1
      }
    }
  }

  expect if zooms == 0 { touches == 102 } else { touches >= 12 }
}

test "on a phone, ten taps along each name all choose its bench" {
  set_time_limit(480s)
  tab = open_phone()
  names = Station.all.map(station => tab.bounding_box(station.label))
  for place in 0..10 {
    for i, name in names {
      (x, y) = along(name, 10, middle_of(name).1)[place]
      tap_at(tab, x, y)
      expect heading(tab) == Station.all[i].label
    }
  }
}

test "on a phone, any belt can be dragged from the end of a name to a bar, or back" {
  set_time_limit(480s)
  tab = open_phone()
  tab.click("Time study")
  for i, route in World().routes {
    (name, bar) = (tab.bounding_box(route.from.label), tab.bounding_box(bar_of(route.to)))
    (start, end) = (along(name, 2, middle_of(name).1)[1], along(bar, 2, middle_of(bar).1)[0])
    if i % 2 == 0 { swipe(tab, start, end) } else { swipe(tab, end, start) }
    expect heading(tab) == "{route.from.label} → {route.to.label}"
  }
}

test "on a phone, the names and bars leave some part of each belt to be tapped" {
  set_time_limit(480s)
  tab = open_phone()
  tab.click("Time study")
  plates = tab.bounding_boxes(css(".plates > button, .bar"))
  viewport = Viewport { width: 390.0, height: 312.0 }
  for route in World().routes {
    (x, y) = route.points.map(point => viewport.pixel_of(point)).first_where(((x, y)) => {
      around = BoundingBox { x: x - 2.0, y: y - 2.0, width: 4.0, height: 4.0 }
      not plates.any(plate => plate.overlaps(around))
    }) else panic("the belt is wholly hidden")

    tap_at(tab, x, y)
    expect heading(tab) == "{route.from.label} → {route.to.label}"
  }
}

test "the wheel and a pinch zoom over a name or a bar, and choose nothing" {
  set_time_limit(240s)
  tab = open_phone()
  tab.click("Time study")
  (name, bar) = (middle_of(tab.bounding_box("Frames")), middle_of(tab.bounding_box(bar_of(:pads))))
  tab.finger_down(css(".stage"), name.0, name.1)
  tab.finger_down(css(".stage"), bar.0, bar.1, finger: 2)
  tab.finger_move(css(".stage"), bar.0 - 60.0, bar.1 + 60.0, finger: 2)
  tab.finger_up(finger: 2)
  tab.finger_up()
  expect tab.is_enabled("Zoom out") and heading(tab) is none

  // The wheel goes to whatever the pointer is on, and this step fails unless that's the canvas.
  before = tab.bounding_box("Frames")
  tab.point_at(css("canvas"), middle_of(before).0, middle_of(before).1)
  tab.scroll_by(css("canvas"), 0.0, -200.0)
  expect tab.bounding_box("Frames").width > before.width and heading(tab) is none
}

test "a tap that lands on a bar's edge, or rolls off the bar, chooses its bench" {
  set_time_limit(240s)
  tab = open_phone()
  tab.click("Time study")
  bar = tab.bounding_box(bar_of(:pads))
  (x, bottom) = (middle_of(bar).0, bar.y + bar.height)
  tap_at(tab, x, bottom + 0.5)
  expect heading(tab) == "Pads"
  tap_at(tab, x, bottom + 3.0)
  expect heading(tab) == "Screws → Pedals"
  swipe(tab, (x, bottom - 1.0), (x, bottom + 3.0))
  expect heading(tab) == "Pads"
}

test "a click on a belt that's dragged over another opens the one on top" {
  set_time_limit(240s)
  tab = open_page(size: (1280, 800))
  tab.click("Stop")
  drag_between(tab, (71.0, 367.0), (513.0, 449.0))
  for x in [360.0, 400.0, 440.0] {
    tab.press("escape")
    click_at(tab, x, 436.0)
    expect heading(tab) == "Spare screws → Saddles"
  }

  tab.press_in("Saddles", "enter")
  tab.click("from Screws")
  expect heading(tab) == "Screws → Saddles"

  click_at(tab, 360.0, 436.0)
  tab.click("Take up the belt")
  click_at(tab, 360.0, 436.0)
  expect heading(tab) == "Screws → Saddles" and tab.is_visible("3 cards")
  tab.press_in("Saddles", "enter")
  expect tab.is_visible("Lay a belt from Spare screws")
}

fn chosen_at(tab: BrowserTab, x: F64, y: F64) -> Text? {
  tab.press("escape")
  click_at(tab, x, y)
  heading(tab)
}

test "a belt that's moved stays underneath, and one that's taken up and laid again is on top" {
  set_time_limit(240s)
  tab = open_page(size: (1280, 800))
  tab.click("Stop")
  drag_between(tab, (71.0, 367.0), (513.0, 449.0))
  expect heading(tab) == "Spare screws → Saddles"
  drag_between(tab, (71.0, 471.0), (513.0, 449.0))
  expect heading(tab) == "Screws → Saddles" and tab.is_visible("3 cards")
  expect chosen_at(tab, 400.0, 444.0) == "Spare screws → Saddles"
  expect chosen_at(tab, 400.0, 452.0) == "Screws → Saddles"

  tab.click("Take up the belt")
  tab.press_in("Saddles", "enter")
  tab.click("Lay a belt from Screws")
  expect tab.is_visible("2 cards") and chosen_at(tab, 400.0, 436.0) == "Screws → Saddles"
}

test "with all seven spare belts laid by their buttons, the middle of each belt opens it" {
  set_time_limit(480s)
  tab = open_floor_with_spare_wheels()
  for label in ["to Handlebars", "to Saddles", "to Pedals"] {
    tab.press_in("Spare screws", "enter")
    tab.click("Lay a belt {label}")
  }

  run_for(tab, 40)
  for route in floor_with_every_belt().routes {
    touch(tab, route.spot(0.5).at)
    expect heading(tab) == "{route.from.label} → {route.to.label}"
  }
}
