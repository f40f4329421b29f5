// The panel holds still until the learner acts.
import test_tabs { BoundingBox, BrowserTab, becomes_true, css, role, wait }
import ../testing/acting { open_floor, open_page, run_for, tap_at }
import ../testing/reading { heading, lines }

with test_tabs

fn scroll_panel(tab: BrowserTab, down: F64) { tab.scroll_by(css("aside"), 0.0, down) }

fn open_phone_at_pedals(height: Int) -> BrowserTab {
  tab = open_page(size: (390, height), has_touch_screen: true)
  tap_at(tab, 188.0, 218.0)
  expect heading(tab) == "Pedals"
  tab
}

test "in a phone's panel that's scrolled to the bottom, Pause stays put as the chain changes" {
  set_time_limit(480s)
  tab = open_phone_at_pedals(800)
  scroll_panel(tab, 2000.0)
  before = ["Pause", "from Pads"].map(label => tab.bounding_box(label))
  var lengths = Set<Int>()
  for _ in 0..60 {
    wait(1s)
    expect ["Pause", "from Pads"].map(label => tab.bounding_box(label)) == before
    _ = lengths.add(lines(tab).size)
  }

  expect lengths.size >= 3
}

// All that lies above a chain or a trail, and the footer.
fn fixtures(tab: BrowserTab) -> List<BoundingBox> {
  tab.bounding_boxes(
    css(
      "aside :is(h1, h2, .trail h3, dd, tr, .mode, .one-why, .shares, header button, .chips button, footer)"
    )
  )
}

// Lets a minute of the floor's time pass at Fast, and returns whether the inspector changed size.
fn expect_a_still_minute(tab: BrowserTab) -> Bool {
  (before, inspector) = (fixtures(tab), tab.bounding_box(css(".inspector")))
  var has_changed = false
  for _ in 0..20 {
    wait(750ms)
    expect fixtures(tab) == before
    has_changed = has_changed or tab.bounding_box(css(".inspector")) != inspector
  }

  has_changed
}

test "however the panel is scrolled, time moves nothing above the chain or the trail" {
  set_time_limit(480s)
  (size, bench, control) = each(
    ((390, 800), "Pedals", "One why at a time"),
    ((390, 800), "Pedals", "Time study"),
    ((390, 664), "Bicycles", "Now"),
    ((1366, 640), "Bicycles", "Now"),
    ((1366, 500), "Shop", "Time study"),
  )

  tab = open_page(size: size)
  tab.click("Fast")
  tab.click(control)
  tab.press_in(bench, "enter")

  // The second time, the panel goes a little way back up from its bottom.
  for back_up in [0.0, 20.0] {
    top = tab.bounding_box(css("h1")).y
    scroll_panel(tab, 2000.0)
    scroll_panel(tab, -back_up)
    expect back_up > 0.0 or tab.bounding_box(css("h1")).y < top
    has_changed = expect_a_still_minute(tab)
    expect back_up > 0.0 or has_changed
  }
}

test "a lesson that's passed moves nothing above it" {
  set_time_limit(240s)
  tab = open_page(size: (390, 664))
  tab.click(role(:tab, "3"))
  tab.click("Fast")
  tab.click("Hide a fault")
  tab.press_in("Shop", "enter")
  tab.press_in("Go to that belt", "enter")
  tab.press_in("Add a card", "enter")
  scroll_panel(tab, 2000.0)
  expect not tab.is_visible(css(".moral"))
  _ = expect_a_still_minute(tab)
  expect tab.is_visible(css(".moral"))
}

test "at any width, a belt's buttons stay put as its share of the study grows" {
  set_time_limit(240s)
  tab = open_floor()
  tab.click("Time study")
  tab.press_in("Rims", "enter")
  tab.click("from Tubes")
  for _ in 0..2 { tab.click("Remove a card") }
  var places = List<List<BoundingBox>>()
  for share in ["–", "100%"] {
    expect tab.texts(css(".held-back strong")) == [share]
    places.push(List.filled_by(10, i => {
      tab.resize(320 + i * 10, 1000)
      tab.bounding_box("Add a card")
    }))

    run_for(tab, 1)
  }

  expect places[0] == places[1]
}

test "turning from a long chain to its belt leaves no blank in the panel" {
  set_time_limit(240s)
  tab = open_page(size: (390, 800))
  tab.click("Stop")
  tab.click(role(:tab, "3"))
  tab.click("Hide a fault")
  tab.click(role(:tab, "1"))
  tab.press_in("Spokes", "enter")
  scroll_panel(tab, 2000.0)
  wait(500ms)
  tab.press_in("Go to that belt", "enter")
  wait(500ms)
  inspector = tab.bounding_box(css(".inspector"))
  expect inspector.y >= tab.bounding_box(css("aside")).y
  expect tab.bounding_box(css(".lessons")).y - (inspector.y + inspector.height) < 16.0
}

fn is_story_in_sight(tab: BrowserTab) -> Bool {
  story = tab.bounding_box(css(".story"))
  story.y >= tab.bounding_box(css("aside")).y
    and story.y + story.height <= tab.bounding_box(css("aside footer")).y
}

test "after a press of Why?, a phone's panel stays at its top while the button goes and comes" {
  set_time_limit(480s)
  tab = open_page(size: (390, 664), has_touch_screen: true)
  top = tab.bounding_box(css("h1"))
  tab.tap("One why at a time")
  tap_at(tab, 188.0, 218.0)
  expect becomes_true(30s, () => tab.is_visible("Why?"))
  tab.tap("Why?")
  scroll_panel(tab, -2000.0)
  var was_there = true, returns = 0
  for _ in 0..60 {
    wait(1s)
    expect tab.bounding_box(css("h1")) == top
    is_there = tab.is_visible("Why?")
    if is_there and not was_there { returns += 1 }
    was_there = is_there
  }

  expect returns >= 3 and becomes_true(30s, () => tab.is_visible("Why?"))
  expect tab.is_focused("Why?") and not is_story_in_sight(tab)
  tab.press("enter")
  expect is_story_in_sight(tab)
}

test "wherever the focus was left, time doesn't scroll the panel to it, up or down" {
  set_time_limit(480s)
  (focused, down) = each(("Why?", -2000.0), ("Why?", 2000.0), ("Pause", -2000.0))
  tab = open_page(size: (390, 600))
  tab.click("Fast")
  tab.click("One why at a time")
  tab.click(role(:tab, "3"))
  tab.press_in("Pedals", "enter")
  expect becomes_true(30s, () => tab.is_visible("Why?"))
  tab.focus(focused)
  scroll_panel(tab, down)
  expect expect_a_still_minute(tab)
}

test "only a tick, a press of Why? or a touch on another bench scrolls to the story" {
  set_time_limit(240s)
  tab = open_page(size: (390, 664))
  tab.click("Stop")
  tab.click(role(:tab, "3"))
  tab.click("Hide a fault")
  tab.press_in("Bicycles", "enter")
  for (control, key, does_scroll) in [
    ("One why at a time", "space", true),
    ("Shop", "enter", true),
    ("Why?", "enter", true),
    ("Shop", "enter", false),
    ("Time study", "enter", false),
    ("Now", "enter", false),
    ("Run", "enter", false),
    ("One why at a time", "space", false),
  ] {
    tab.focus(control)
    scroll_panel(tab, -2000.0)
    top = tab.bounding_box(css("h1"))
    tab.press(key)
    wait(500ms)
    expect (control, tab.bounding_box(css("h1")) != top) == (control, does_scroll)
    if does_scroll { expect is_story_in_sight(tab) }
  }
}
