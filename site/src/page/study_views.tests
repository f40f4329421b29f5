import test_tabs { BrowserTab, css, wait }
import ../testing/acting { open_floor, open_floor_with_spare_wheels, run_for, touch }
import ../testing/floors { on_cog_belt }
import ../testing/reading {
  bar_of, earlier_figures, has_passed, heading, latest_figures, trail_lines,
}

with test_tabs

// The percent of a bench's bar that each lamp's color takes up on the screen.
fn widths_in_bar(tab: BrowserTab, station: Station) -> List<F64> {
  whole = tab.bounding_box(bar_of(station)).width
  [".working", ".short", ".unasked", ".stopped"].map(
    lamp => (tab.bounding_box(bar_of(station, inside: lamp)).width * 100.0 / whole).round()
  )
}

test "each bench wears its shares, and a touch gives them, or how long a belt held back" {
  set_time_limit(480s)
  tab = open_floor_with_spare_wheels()
  tab.press_in("Wheels", "enter")
  tab.click("Pause")
  run_for(tab, 240)
  expect tab.count(css(".bar")) == 0 and tab.count(css(".shares")) == 0
  tab.click("Time study")
  expect tab.count(css(".bar")) == 17
  expect tab.texts(css(".shares li")) == ["At work 0%", "Short 0%", "No card 0%", "Paused 100%"]
  expect widths_in_bar(tab, :wheels) == [0.0, 0.0, 0.0, 100.0]

  touch(tab, Station.spare_wheels.center)
  expect tab.texts(css(".shares li")) == ["At work 34%", "Short 66%", "No card 0%", "Paused 0%"]
  expect widths_in_bar(tab, :spare_wheels) == [34.0, 66.0, 0.0, 0.0]
  expect widths_in_bar(tab, :spare_screws) == [0.0, 0.0, 100.0, 0.0]

  tab.click("from Spokes")
  expect tab.texts(css(".held-back"))
    == ["Share of the study for which it held back Spare wheels: 56%"]
  tab.click("Now")
  expect tab.count(css(".held-back")) == 0 and tab.count(css(".bar")) == 0
}

test "the shop lacks a rider where a bench lacks a card, and an empty study has no shares" {
  set_time_limit(480s)
  tab = open_floor()
  tab.click("Time study")
  tab.type("Riders a minute", "5")
  touch(tab, on_cog_belt)
  expect tab.texts(css(".held-back strong")) == ["–"]
  touch(tab, Station.shop.center)
  expect tab.texts(css(".shares li")) == ["At work –", "Short –", "No rider –", "Paused –"]
  expect tab.count(css(".bar i")) == 0

  run_for(tab, 240)
  expect tab.texts(css(".shares li")) == ["At work 5%", "Short 0%", "No rider 95%", "Paused 0%"]
  expect tab.attribute(bar_of(:spare_screws), "aria-label")
    == "Spare screws: At work 0%, Short 0%, No card 100%, Paused 0%"
}

test "a learner follows the trail to a loop, adds cards, and sees that it helped" {
  set_time_limit(480s)
  tab = open_floor_with_spare_wheels()
  tab.press_in("Wheels", "enter")
  tab.click("Pause")
  tab.click("Time study")
  run_for(tab, 240)
  expect trail_lines(tab) == ["Wheels is paused."]
  tab.press("escape")
  expect tab.is_visible("The trail from the Shop") and latest_figures(tab)[1] == "4.0"
  expect tab.has_text(css(".trail li:last-child"), "The loop from Spokes to Spare wheels")

  tab.click("Go to that belt")
  expect heading(tab) == "Spokes → Spare wheels"
  for _ in 0..4 { tab.click("Add a card") }
  expect tab.is_visible("Still measuring") and trail_lines(tab) == []
  expect latest_figures(tab) == ["–", "–", "–", "–"] and earlier_figures(tab)[1] == "4.0"

  run_for(tab, 29)
  expect tab.is_visible("Still measuring")
  run_for(tab, 1)
  expect not tab.is_visible("Still measuring")
  run_for(tab, 210)
  expect latest_figures(tab)[1] == "8.0" and earlier_figures(tab)[1] == "4.0"
  expect tab.has_text(css(".trail li:last-child"), "The loop from Spare wheels to Bicycles")
}

test "the shop's trail stays while a belt is open, and offers the way to any but that one" {
  set_time_limit(240s)
  tab = open_floor()
  tab.click("Time study")
  touch(tab, on_cog_belt)
  for _ in 0..5 { tab.click("Remove a card") }
  tab.press("escape")
  run_for(tab, 120)
  trail = trail_lines(tab)
  expect trail[3..] == [
    "The loop from Cogs to Cranks held it back 100% of the time, and needs more cards or a shorter belt.",
  ]

  tab.click("Go to that belt")
  expect heading(tab) == "Cogs → Cranks" and not tab.is_visible("Go to that belt")
  expect tab.is_visible("The trail from the Shop") and trail_lines(tab) == trail

  tab.press_in("Pads", "enter")
  tab.click("to Pedals")
  expect heading(tab) == "Pads → Pedals" and tab.is_visible("Go to that belt")
  expect tab.is_visible("The trail from the Shop") and trail_lines(tab) == trail
}

test "a trail to the paused screws passes no lesson, and the chain does" {
  set_time_limit(480s)
  tab = open_floor()
  tab.click("Time study")
  touch(tab, Station.screws.center)
  tab.click("Pause")
  run_for(tab, 240)
  touch(tab, Station.shop.center)
  wait(1s)
  expect trail_lines(tab) == [
    "The Shop was short of bicycles 100% of the time.",
    "Bicycles was short of cranks 100% of the time.",
    "Cranks was short of pedals 100% of the time.",
    "Pedals was short of screws 100% of the time.",
    "Screws is paused.",
  ]
  expect latest_figures(tab)[1] == "0.0" and latest_figures(tab)[3] == "–"
  expect not has_passed(tab, 1) and tab.count(css(".proverb")) == 0

  tab.click("Now")
  expect has_passed(tab, 1) and tab.count(css(".proverb")) == 1
  expect tab.count(css(".trail")) == 0
}
