import shading { vec2 }
import test_tabs { css, wait }
import ../testing/acting { open_floor, run_for, touch }
import ../testing/floors { on_bare_floor, on_cog_belt }
import ../testing/looking { amber, blue, look, red, shows }
import ../testing/reading { floor_figures, heading, lines }

with test_tabs

test "touching the shop lights the chain to a paused bench, and tells it in words" {
  set_time_limit(480s)
  tab = open_floor()
  touch(tab, Station.screws.center)
  tab.click("Pause")
  run_for(tab, 50)
  touch(tab, Station.shop.center)
  expect lines(tab) == [
    "For want of a bicycle, the rider waits.",
    "For want of a crank, the bicycle waits.",
    "For want of a pedal, the crank waits.",
    "For want of a screw, the pedal waits.",
    "And all because the screw bench is paused.",
  ]

  wait(1s)
  look(tab)

  // The pedal bench and its belt of screws are lit, and its missing screw is hollow.
  expect shows(tab, vec2(79.5, 85.9), amber) and shows(tab, vec2(55, 99.1), amber)
  expect shows(tab, vec2(87.2, 91.6), 0x0d1520)

  // The cause has a red lamp, ring and sign, and its worker has left the stool.
  expect shows(tab, vec2(19, 71.5), red) and shows(tab, vec2(4, 77), red)
  expect shows(tab, vec2(12, 68.9), 0x80583a) and shows(tab, vec2(14.1, 76.6), red)

  // A bench that's not in the chain is dimmed, until the touch is let go.
  expect shows(tab, vec2(7.2, 55), 0x0f2035)
  touch(tab, on_bare_floor)
  wait(1s)
  look(tab)
  expect shows(tab, vec2(7.2, 55), 0x173a63) and not shows(tab, vec2(79.5, 85.9), amber)
}

test "a bench with no card is traced in blue, and the chain ends when its cause does" {
  set_time_limit(480s)
  tab = open_floor()
  tab.press_in("Wheels", "enter")
  tab.click("Pause")
  run_for(tab, 20)
  tab.press_in("Spokes", "enter")
  expect lines(tab)
    == ["For want of a card, the spoke waits.", "And all because the wheel bench is paused."]
  wait(1s)
  look(tab)
  expect shows(tab, vec2(4.9, 12), blue)

  tab.press_in("Wheels", "enter")
  tab.click("Resume")
  expect lines(tab) == ["It's at work, and wants for nothing."]
}

test "a touched belt is lit, and its cards can be added, counted and removed" {
  set_time_limit(120s)
  tab = open_floor()
  run_for(tab, 35)
  touch(tab, on_cog_belt)
  expect heading(tab) == "Cogs → Cranks" and tab.is_visible("5 cards")
  expect tab.texts(css(".census li")) == [
    "0 free at the supplier",
    "0 on a bin that's being filled",
    "3 on bins along the belt",
    "2 on the way back",
  ]
  look(tab)
  expect shows(tab, vec2(70, 106.6), 0xb4c4d8)

  tab.click("Add a card")
  expect tab.is_visible("6 cards") and tab.is_visible("1 free at the supplier")
  expect tab.is_disabled("Add a card")
  for _ in 0..3 { tab.click("Remove a card") }
  expect tab.is_visible("3 cards") and not tab.is_visible("1 cog went for scrap.")
  tab.click("Remove a card")
  expect tab.is_visible("2 on bins along the belt") and tab.is_visible("1 cog went for scrap.")
}

test "a belt that's taken up is gone from the floor, and is named as the cause" {
  set_time_limit(120s)
  tab = open_floor()
  tab.press_in("Handlebars", "enter")
  tab.click("to Bicycles")
  tab.click("Take up the belt")
  tab.press_in("Handlebars", "enter")
  expect tab.is_visible("And all because no belt leaves the handlebar bench.")
  touch(tab, on_bare_floor)
  look(tab)
  expect shows(tab, vec2(85, 62.05), 0x1d2c3c)
}

test "taking up a full belt scraps its parts and its cards, and it's laid again with two" {
  set_time_limit(240s)
  tab = open_floor()
  tab.type("Riders a minute", "0")
  run_for(tab, 180)
  tab.press_in("Cogs", "enter")
  tab.click("to Cranks")
  expect tab.is_visible("A bin holds 1 cog, and rides for 9.8 seconds.")
  expect floor_figures(tab) == ["0", "145", "0", "59"]

  tab.click("Take up the belt")
  expect tab.is_visible("5 cogs went for scrap.") and heading(tab) is none
  expect floor_figures(tab) == ["0", "140", "0", "54"]

  tab.press_in("Cogs", "enter")
  tab.click("Lay a belt to Cranks")
  expect tab.is_visible("2 free at the supplier") and floor_figures(tab)[3] == "56"
}
