import shading { vec2 }
import test_tabs { css }
import ../floor/plan { Station }
import ../testing/acting { begin_drag, drag, open_floor, run_for, touch }
import ../testing/floors { on_bare_floor }
import ../testing/looking { blue, look, shows }
import ../testing/reading { floor_figures, heading }

with test_tabs

test "a belt that's drawn from the spare bench follows the drag, and ends a stoppage" {
  set_time_limit(480s)
  tab = open_floor()
  touch(tab, Station.screws.center)
  tab.click("Pause")
  touch(tab, on_bare_floor)
  begin_drag(tab, [vec2(13, 58), vec2(28, 58), vec2(28, 66), vec2(64, 66)])
  look(tab)

  // The stroke shows, and so do the benches that could use screws.
  expect shows(tab, vec2(28, 60), 0xffd24a)
  expect shows(tab, vec2(79.5, 85.9), 0x55e08a) and not shows(tab, vec2(82, 40.4), 0x55e08a)

  tab.pointer_up()
  expect heading(tab) == "Spare screws → Handlebars" and tab.is_visible("2 cards")
  run_for(tab, 25)
  touch(tab, vec2(85, 61))
  expect tab.is_visible("0 free at the supplier")
  touch(tab, on_bare_floor)
  look(tab)
  expect shows(tab, vec2(36, 65), 0x4b4024)
}

test "a drag that can't be a belt says why, and one along an old belt moves it" {
  set_time_limit(120s)
  tab = open_floor()
  drag(tab, [Station.tires.center, Station.frames.center])
  expect tab.is_visible("There's no use for tires at the frame bench.")
  drag(tab, [Station.tires.center, on_bare_floor])
  expect tab.is_visible("A belt has to end on another bench.")

  drag(tab, [Station.shop.center, vec2(172, 98), vec2(172, 70), vec2(160, 53)])
  expect heading(tab) == "Bicycles → Shop" and tab.is_visible("3 cards")
  touch(tab, vec2(158, 80))
  expect heading(tab) is none
}

test "a drag between the shop and the cranks is refused either way, and changes nothing" {
  set_time_limit(120s)
  tab = open_floor()
  drag(tab, [Station.shop.center, Station.cranks.center])
  expect tab.is_visible("The shop takes only bicycles.") and heading(tab) is none
  drag(tab, [Station.cranks.center, Station.shop.center])
  expect tab.is_visible("There's no use for cranks at the shop.") and heading(tab) is none
  expect floor_figures(tab)[3] == "59"
}

test "a belt can be laid from the keyboard" {
  set_time_limit(120s)
  tab = open_floor()
  tab.press_in("Spare wheels", "enter")
  tab.press_in("Lay a belt from Rims", "enter")
  expect heading(tab) == "Rims → Spare wheels"
}

test "zooming and panning move the picture, the names and what a touch finds together" {
  set_time_limit(120s)
  tab = open_floor()
  tab.click("Zoom in")

  // The middle half of the world now fills the canvas, and this drags its corner into view.
  drag(tab, [vec2(20, 30), vec2(150, 120)])
  look(tab)
  expect shows(tab, vec2(19, 52.5) * 2, blue)
  plate = tab.bounding_box("Tires")
  expect (plate.x + plate.width / 2.0 - 420.0).abs() < 2.0
    and plate.y < 285.0 < plate.y + plate.height
  touch(tab, Station.tires.center * 2)
  expect heading(tab) == "Tires"
}

test "on a phone, the panel is below the floor and neither spills over" {
  set_time_limit(120s)
  tab = open_floor()
  tab.resize(390, 800)
  expect tab.bounding_box(css("aside")).y == tab.bounding_box(css("canvas")).height
  expect not tab.overflows_horizontally(css("aside"))
}

test "a second finger turns a drag from a bench into a pinch, and no belt is laid" {
  set_time_limit(120s)
  tab = open_floor()
  tab.finger_down(css("canvas"), 65.0, 290.0)
  tab.finger_move(css("canvas"), 320.0, 305.0)
  tab.finger_down(css("canvas"), 400.0, 305.0, finger: 2)
  tab.finger_move(css("canvas"), 500.0, 305.0, finger: 2)
  tab.finger_up(finger: 2)
  tab.finger_up()
  expect heading(tab) is none and tab.is_enabled("Zoom out")
}
