import shading { vec2 }
import test_tabs { css, wait }
import ../looking { look, open_floor, run_for, shows, touch }

with test_tabs

const amber = 0xffa826
const blue = 0x6f9fdc
const red = 0xff4d55

test "touching the shop lights the chain to a paused bench, and tells it in words" {
  set_time_limit(120s)
  tab = open_floor()
  touch(tab, Station.screws.center)
  tab.click("Pause")
  run_for(tab, 50)
  touch(tab, Station.shop.center)
  expect tab.texts(css(".proverb li")) == [
    "For want of a bicycle, the rider waits.",
    "For want of a crank, the bicycle waits.",
    "For want of a pedal, the crank waits.",
    "For want of a screw, the pedal waits.",
    "And all because the screw bench is paused.",
  ]

  wait(1s)
  look(tab)

  // The pedal bench and its belt of screws are lit, and its missing screw is hollow.
  expect shows(tab, vec2(79.5, 85.9), amber) and shows(tab, vec2(55, 99.1), amber)
  expect shows(tab, vec2(87.2, 91.6), 0x0d1520)

  // The cause has a red lamp and a red ring, and its worker has left the stool.
  expect shows(tab, vec2(19, 71.5), red) and shows(tab, vec2(4, 77), red)
  expect shows(tab, vec2(12, 68.9), 0x80583a)

  // A bench that's not in the chain is dimmed, until the touch is let go.
  expect shows(tab, vec2(7.2, 55), 0x0f2035)
  touch(tab, vec2(120, 33))
  wait(1s)
  look(tab)
  expect shows(tab, vec2(7.2, 55), 0x173a63) and not shows(tab, vec2(79.5, 85.9), amber)
}

test "a bench with no card is traced in blue, and the chain ends when its cause does" {
  set_time_limit(120s)
  tab = open_floor()
  tab.press_in("Wheels", "enter")
  tab.click("Pause")
  run_for(tab, 20)
  tab.press_in("Spokes", "enter")
  expect tab.texts(css(".proverb li"))
    == ["For want of a card, the spoke waits.", "And all because the wheel bench is paused."]
  wait(1s)
  look(tab)
  expect shows(tab, vec2(4.9, 12), blue)

  tab.press_in("Wheels", "enter")
  tab.click("Resume")
  expect tab.texts(css(".proverb li")) == ["It's at work, and wants for nothing."]
}
