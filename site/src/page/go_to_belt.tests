import test_tabs { wait }
import ../testing/acting { open_floor, run_for }
import ../testing/reading { heading }

with test_tabs

test "the button finds a belt that was laid last, and goes with it on Start over" {
  set_time_limit(240s)
  tab = open_floor()
  tab.click(each("Now", "Time study"))
  tab.press_in("Cogs", "enter")
  for control in ["to Cranks", "Take up the belt"] { tab.click(control) }
  tab.press_in("Spare screws", "enter")
  tab.click("Lay a belt to Pedals")
  tab.press_in("Cogs", "enter")
  for control in ["Lay a belt to Cranks", "Remove a card", "Remove a card"] { tab.click(control) }
  run_for(tab, 30)
  tab.press_in("Cranks", "enter")
  tab.click("Go to that belt")
  expect heading(tab) == "Cogs → Cranks"

  // The new floor has no belt at that place in its list.
  tab.press_in("Cranks", "enter")
  expect tab.is_visible("Go to that belt")
  tab.click("Start over")
  wait(250ms)
  expect not tab.is_visible("Go to that belt") and tab.browser_messages() == []
}
