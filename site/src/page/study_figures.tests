import test_tabs { css, role, wait }
import ../floor/plan { Station }
import ../floor/world { World }
import ../study/study { Study, watch }
import ../testing/acting { drag, open_floor, open_page, run_for, touch }
import ../testing/floors { on_bare_floor, on_cog_belt }
import ../testing/reading { earlier_figures, latest_figures }

with test_tabs

const dashes: List<Text> = ["–", "–", "–", "–"]

test "a keyboard can flip the switch, and the study has been running since the page opened" {
  set_time_limit(120s)
  tab = open_page()
  wait(5s)
  expect tab.is_visible("Sold in the last minute") and not tab.is_visible("Sales a minute")
  tab.focus("Now")
  tab.press("tab")
  tab.press("enter")
  expect tab.attribute("Time study", "aria-pressed") == "true"
  expect tab.texts(css("td:first-child")) == labels
  expect latest_figures(tab)[0] == "0:05" and earlier_figures(tab) == []
  tab.press_in("Now", "space")
  expect tab.is_visible("Sold in the last minute") and not tab.is_visible("Sales a minute")
}

test "the figures are the study's, and move across when the floor is changed" {
  set_time_limit(240s)
  var world = World(), study = Study(world)
  watch(edit study, edit world, 40 * 60)
  (tally, tab) = (study.tally, open_floor())
  tab.click("Time study")
  expect latest_figures(tab) == dashes
  run_for(tab, 40)
  figures = [
    "0:40",
    (F64(world.factory.sold) * 1.5).to_fixed(1),
    (F64(tally.stock) / 2400.0).to_fixed(0),
    "{(F64(tally.waited) / 60.0 / F64(world.factory.sold)).to_fixed(1)} s",
  ]
  expect latest_figures(tab) == figures and earlier_figures(tab) == []
  tab.type("Riders a minute", "11")
  expect latest_figures(tab) == dashes and earlier_figures(tab) == figures
}

test "each control that changes the floor begins the study afresh" {
  set_time_limit(240s)
  tab = open_floor()
  tab.click("Time study")
  tab.press_in("Pedals", "enter")
  for control in [
    "Pause",
    "Resume",
    "Lay a belt from Spare screws",
    "Add a card",
    "Remove a card",
    "Take up the belt",
  ] {
    run_for(tab, 2)
    expect latest_figures(tab)[0] == "0:02"
    tab.click(control)
    expect latest_figures(tab) == dashes
  }
}

test "looking round doesn't restart the study, moving a belt does, and Start over clears it all" {
  set_time_limit(480s)
  tab = open_floor()
  tab.type("Riders a minute", "20")
  run_for(tab, 130)
  for at in [Station.wheels.center, on_cog_belt, on_bare_floor] { touch(tab, at) }
  for control in ["Zoom in", "Show all", "Run", "Stop", "Time study", "Now", "Time study"] {
    tab.click(control)
  }

  drag(tab, [Station.tubes.center, on_bare_floor])
  figures = latest_figures(tab)
  expect figures[0] == "2:00" and earlier_figures(tab) == []

  drag(tab, [Station.tubes.center, Station.frames.center])
  expect latest_figures(tab) == dashes and earlier_figures(tab) == figures
  run_for(tab, 31)
  tab.click("Start over")
  expect latest_figures(tab) == dashes and earlier_figures(tab) == []
}

test "a fault that's refused leaves the study alone" {
  set_time_limit(240s)
  tab = open_page()
  tab.click("Time study")
  tab.press_in("Shop", "enter")
  tab.click("Pause")
  run_for(tab, 5)
  tab.click(role(:tab, "3"))
  tab.click("Hide a fault")
  expect tab.is_visible("A fault wouldn't show. Call some riders, and get the floor selling.")
  expect latest_figures(tab)[0] == "0:05"
}

test "the two minutes that are skipped to hide a fault belong to no study" {
  set_time_limit(240s)
  tab = open_page()
  tab.click("Stop")
  tab.click("Time study")
  tab.click(role(:tab, "3"))
  tab.click("Hide a fault")
  expect tab.is_visible("Two minutes later, something is wrong…")
  expect latest_figures(tab) == dashes and earlier_figures(tab) == []
  run_for(tab, 5)
  expect latest_figures(tab)[..2] == ["0:05", "0.0"]
}

test "the floor doesn't catch up on the time for which its tab was hidden" {
  set_time_limit(120s)
  tab = open_floor()
  for control in ["Time study", "Run"] { tab.click(control) }
  wait(5s)
  expect latest_figures(tab)[0] == "0:05"
  tab.hide()
  wait(1m)
  tab.show()
  wait(1s)
  expect latest_figures(tab)[0] == "0:06"
}
