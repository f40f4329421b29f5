import test_tabs { BrowserTab, css, role, wait }
import ../testing/acting { open_floor, open_page, run_for }
import ../testing/reading { has_passed, heading }

with test_tabs

const has_a_card = "That belt has a card again. Let time run, and if nothing sells, touch the Shop."

fn open_third_lesson() -> BrowserTab {
  tab = open_page()
  tab.click("Stop")
  tab.click(role(:tab, "3"))
  tab
}

fn give_the_blamed_belt_a_card(tab: BrowserTab) {
  tab.press_in("Shop", "enter")
  tab.click("Go to that belt")
  tab.click("Add a card")
  wait(250ms)
}

fn shows_only_the_task(tab: BrowserTab) -> Bool {
  tab.texts(css(".lessons p")) == [Lesson.fault.task()]
}

fn last_sale(tab: BrowserTab) -> List<Text> { tab.texts(css(".plates > strong")) }

test "a hidden fault stops the shop, and the first sale with a card passes the lesson" {
  set_time_limit(240s)
  tab = open_third_lesson()
  tab.click("Hide a fault")
  tab.press_in("Shop", "enter")
  expect tab.has_text(css(".cause"), "has no cards.") and tab.count(css(".moral")) == 0

  tab.click("Go to that belt")
  expect tab.is_visible("0 cards") and not tab.is_visible(has_a_card)
  tab.click("Add a card")
  expect not has_passed(tab, 3) and tab.is_visible(has_a_card)
  tab.click("Remove a card")
  expect not tab.is_visible(has_a_card)
  tab.click("Add a card")

  before = last_sale(tab)
  tab.click("Fast")
  for _ in 0..30 {
    is_done = has_passed(tab, 3)
    expect is_done == (last_sale(tab) != before)
  }

  expect not tab.is_visible(has_a_card)
  expect tab.texts(role(:tab)) == ["1", "2", "3 ✓", "4", "5"]
  expect tab.has_text(css(".moral"), "Keep asking why")
}

test "a fault that wouldn't show is refused, and the one before it can still be mended" {
  set_time_limit(240s)
  tab = open_third_lesson()
  tab.click("Hide a fault")
  tab.press_in("Shop", "enter")
  tab.click("Pause")
  tab.click("Hide a fault")
  expect tab.is_visible("A fault wouldn't show. Call some riders, and get the floor selling.")

  tab.click("Resume")
  tab.click("Go to that belt")
  tab.click("Add a card")
  run_for(tab, 30)
  expect tab.texts(role(:tab)) == ["1", "2", "3 ✓", "4", "5"]
}

test "a measured lesson shows how near it is" {
  set_time_limit(120s)
  tab = open_page()
  tab.click("Start over")
  tab.click(role(:tab, "4"))
  expect tab.is_visible("Last two minutes: 0 sold, with up to 59 cards.")
}

test "the last lesson counts the sales of two minutes" {
  set_time_limit(240s)
  tab = open_floor()
  tab.click(role(:tab, "5"))
  expect tab.is_visible("Last two minutes: 0 sold.")
  run_for(tab, 120)
  expect tab.is_visible("Last two minutes: 17 sold.")
}

test "the two measured lessons point to the study" {
  set_time_limit(120s)
  tab = open_page()
  for number in 1..=5 {
    tab.click(role(:tab, "{number}"))
    expect tab.has_text(css(".lessons"), "Time study") == (number >= 4)
  }
}

test "the third lesson points to the checkbox" {
  set_time_limit(120s)
  tab = open_page()
  tab.click(role(:tab, "3"))
  expect tab.has_text(css(".lessons"), "Tick “One why at a time”")
  expect not tab.is_checked("One why at a time")
}

test "the third lesson isn't done while the screws are still paused, and is once a bicycle sells" {
  set_time_limit(480s)
  tab = open_third_lesson()
  tab.press_in("Screws", "enter")
  tab.click("Pause")
  run_for(tab, 120)
  tab.click("Hide a fault")
  before = last_sale(tab)
  give_the_blamed_belt_a_card(tab)
  run_for(tab, 120)
  expect last_sale(tab) == before and not has_passed(tab, 3)

  tab.press_in("Screws", "enter")
  tab.click("Resume")
  run_for(tab, 30)
  expect last_sale(tab) != before and has_passed(tab, 3)
}

test "the third lesson isn't done by mending just the second of two faults" {
  set_time_limit(480s)
  tab = open_third_lesson()
  for _ in 0..2 { tab.click("Hide a fault") }
  expect tab.count(css(".toasts"), showing: "A fault wouldn't show") == 0
  before = last_sale(tab)
  give_the_blamed_belt_a_card(tab)
  run_for(tab, 120)
  expect last_sale(tab) == before and not has_passed(tab, 3)

  give_the_blamed_belt_a_card(tab)
  run_for(tab, 30)
  expect last_sale(tab) != before and has_passed(tab, 3)
}

test "a fault's belt that's taken up and laid again has a card, and a sale then mends it" {
  set_time_limit(240s)
  tab = open_third_lesson()
  tab.click("Hide a fault")
  tab.press_in("Shop", "enter")
  tab.click("Go to that belt")
  ends = (heading(tab) else panic("a belt is open")).split_text(" → ").list()
  tab.click("Take up the belt")
  expect shows_only_the_task(tab)

  tab.press_in(ends[0], "enter")
  tab.click("Lay a belt to {ends[1]}")
  expect not has_passed(tab, 3) and tab.is_visible(has_a_card)
  run_for(tab, 30)
  expect has_passed(tab, 3)
}

test "Start over forgets the floor and its fault, and keeps the lessons, the speed and the view" {
  set_time_limit(480s)
  tab = open_floor()
  tab.press_in("Screws", "enter")
  tab.click("Pause")
  run_for(tab, 120)
  tab.press_in("Shop", "enter")
  expect has_passed(tab, 1)
  tab.click(role(:tab, "3"))
  tab.click("Hide a fault")
  give_the_blamed_belt_a_card(tab)
  expect tab.is_visible(has_a_card)
  tab.type("Riders a minute", "15")
  for control in ["Time study", "Zoom in"] { tab.click(control) }
  zoomed = tab.bounding_box("Frames")

  tab.click("Start over")
  expect has_passed(tab, 1) and tab.bounding_box("Frames") == zoomed and tab.is_enabled("Zoom out")
  for control in ["Stop", "Time study"] { expect tab.attribute(control, "aria-pressed") == "true" }
  expect tab.value("Riders a minute") == "10" and heading(tab) is none and shows_only_the_task(tab)
  run_for(tab, 60)
  expect last_sale(tab) == ["Inside bicycle no. 7"] and not has_passed(tab, 3)
}
