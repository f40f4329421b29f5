// A learner asks why, one link at a time.
import shading { vec2 }
import test_tabs { BrowserTab, becomes_true, css, wait }
import ../floor/plan { Station }
import ../floor/world { World }
import ../rules/chain { trace }
import ../testing/acting { open_floor, run_for, touch }
import ../testing/floors { on_cog_belt }
import ../testing/looking { amber, blue, has_beacon, is_lit, look, red, shows }
import ../testing/reading { floor_figures, has_passed, heading, latest_figures, lines, trail_lines }
import ./words { link_in_words }

with test_tabs

const checkbox = "One why at a time"

const shop_to_screws: List<Text> = [
  "For want of a bicycle, the rider waits.",
  "For want of a crank, the bicycle waits.",
  "For want of a pedal, the crank waits.",
  "For want of a screw, the pedal waits.",
  "And all because the screw bench is paused.",
]

fn open_ticked() -> BrowserTab {
  tab = open_floor()
  tab.click(checkbox)
  tab
}

fn open_without_screws() -> BrowserTab {
  tab = open_ticked()
  touch(tab, Station.screws.center)
  tab.click("Pause")
  run_for(tab, 120)
  tab
}

// This looks at a corner of the bench's mat.
fn is_dim(tab: BrowserTab, station: Station) -> Bool {
  shows(tab, station.center - station.half + vec2(1.7, 2.5), 0x0f2035)
}

test "each why adds a link to the panel and the floor, and the last gives the cause" {
  set_time_limit(480s)
  tab = open_without_screws()
  touch(tab, Station.shop.center)
  wait(1s)
  way = [Station.shop, :bicycles, :cranks, :pedals, :screws]
  (sign, dim_red) = (vec2(14.1, 76.6), 0x7d2730)
  for shown in 1..=4 {
    expect lines(tab) == shop_to_screws[..shown] and not has_passed(tab, 1)
    look(tab)
    for i in 0..4 {
      expect is_dim(tab, way[i]) == (i >= shown)
      expect is_lit(tab, way[i + 1], way[i], amber) == (i < shown)
    }

    expect shows(tab, sign, dim_red) and not way.any(station => has_beacon(tab, station))
    tab.click("Why?")
  }

  expect lines(tab) == shop_to_screws and not tab.is_visible("Why?") and has_passed(tab, 1)
  look(tab)
  expect shows(tab, sign, red) and has_beacon(tab, :screws)
}

test "a touch or a tick begins again, and clearing the box shows the whole chain" {
  set_time_limit(480s)
  tab = open_without_screws()
  touch(tab, Station.shop.center)
  for _ in 0..4 { tab.click("Why?") }
  touch(tab, Station.shop.center)
  expect lines(tab) == shop_to_screws[..1]
  tab.click("Why?")
  tab.click(checkbox)
  expect lines(tab) == shop_to_screws and not tab.is_visible("Why?")
  wait(250ms)
  tab.click(checkbox)
  expect lines(tab) == shop_to_screws[..1] and tab.is_visible("Why?")

  touch(tab, Station.screws.center)
  expect lines(tab) == ["It's paused. Touch a bench that has run dry, to see how far that reaches."]
  expect not tab.is_visible("Why?")
}

fn tab_to(tab: BrowserTab, target: Str) {
  for _ in 0..50 {
    if not tab.is_focused(target) { tab.press("tab") }
  }

  expect tab.is_focused(target)
}

test "a keyboard reaches the box and the button, and Enter asks again and again" {
  set_time_limit(480s)
  tab = open_without_screws()
  tab.press_in("Spokes", "enter")
  tab_to(tab, checkbox)
  tab.press("space")
  expect lines(tab).size == 6
  tab.press("space")
  tab_to(tab, "Why?")
  story: List<Text> = [
    "For want of a card, the spoke waits.",
    "For want of a card, the wheel waits.",
  ] + shop_to_screws[1..]
  for shown in 1..=5 {
    wait(250ms)
    expect lines(tab) == story[..shown] and tab.is_focused("Why?")
    tab.press("enter")
  }

  expect lines(tab) == story
  expect tab.texts(css(".proverb .unasked")) == story[..2]
  expect tab.texts(css(".proverb .short")) == story[2..5]
  look(tab)
  expect is_lit(tab, :wheels, :bicycles, blue) and is_lit(tab, :cranks, :bicycles, amber)
}

test "the way to a belt with no cards comes only with the cause" {
  set_time_limit(480s)
  tab = open_ticked()
  touch(tab, on_cog_belt)
  for _ in 0..5 { tab.click("Remove a card") }
  run_for(tab, 120)
  touch(tab, Station.shop.center)
  for _ in 0..2 { tab.click("Why?") }
  expect lines(tab)[2..] == ["For want of a cog, the crank waits."]
  expect not tab.is_visible("Go to that belt")

  // One Enter too many doesn't take the learner away from the cause.
  tab.press_in("Why?", "enter")
  tab.press("enter")
  expect lines(tab)[3..]
    == ["And all because the belt from the cog bench to the crank bench has no cards."]
  tab.click("Go to that belt")
  expect heading(tab) == "Cogs → Cranks"
}

test "the second lesson waits for the cause" {
  set_time_limit(480s)
  tab = open_ticked()
  tab.type("Riders a minute", "0")
  run_for(tab, 120)
  touch(tab, Station.cogs.center)
  for _ in 0..2 { tab.click("Why?") }
  expect lines(tab)
    == ["cog", "crank", "bicycle"].map(part => "For want of a card, the {part} waits.")
  expect not has_passed(tab, 2)
  tab.click("Why?")
  expect lines(tab)[3..] == ["And all because no rider is at the shop."] and has_passed(tab, 2)
}

test "asking why leaves the floor and the study alone, and only a reload clears the box" {
  set_time_limit(480s)
  tab = open_without_screws()
  figures = floor_figures(tab)
  for presses in [4, 1] {
    touch(tab, Station.shop.center)
    for _ in 0..presses { tab.click("Why?") }
  }

  expect floor_figures(tab) == figures
  tab.click("Time study")
  wait(250ms)
  expect not tab.is_visible(checkbox) and not tab.is_visible("Why?")
  expect latest_figures(tab)[0] == "2:00"
  expect trail_lines(tab)[4..] == ["Screws is paused."]

  tab.click("Now")
  expect lines(tab) == shop_to_screws[..2]
  tab.click("Start over")
  expect tab.is_checked(checkbox)
  tab.reload()
  expect not tab.is_checked(checkbox)
}

test "the button gets its focus back after the bench has worked, and takes it from nothing else" {
  set_time_limit(480s)
  tab = open_ticked()
  tab.press_in("Pedals", "enter")
  tab.click("Run")
  for focused in ["Why?", "Riders a minute"] {
    tab.focus(focused)
    expect becomes_true(30s, () => lines(tab) == ["It's at work, and wants for nothing."])
    expect not tab.is_visible("Why?")
    expect becomes_true(30s, () => tab.is_visible("Why?"))
    expect tab.is_focused(focused)
  }
}

test "on a phone, the story and its button stay clear of the panel's footer" {
  set_time_limit(480s)
  tab = open_without_screws()
  tab.resize(390, 740)
  tab.press_in("Spokes", "enter")
  for shown in 1..=6 {
    wait(250ms)
    story = tab.bounding_box(css(".story"))
    expect lines(tab).size == shown and story.y >= tab.bounding_box(css("aside")).y
    expect story.y + story.height <= tab.bounding_box(css("aside footer")).y
    if shown == 1 { tab.focus("Why?") }
    tab.press("enter")
  }
}

test "time goes on while the learner thinks, and the story waits" {
  set_time_limit(480s)
  tab = open_ticked()
  tab.press_in("Screws", "enter")
  tab.click("Pause")
  run_for(tab, 120)
  tab.click("Fast")
  tab.press_in("Shop", "enter")
  tab.press_in("Why?", "enter")
  wait(30s)
  expect lines(tab) == shop_to_screws[..2] and tab.is_focused("Why?")

  var world = World()
  world.set_paused(:screws, true)
  world.run_for(240)
  expect floor_figures(tab)[2] == "{world.street.turned_away}" and not has_passed(tab, 1)
}

test "on a busy floor, each link that's shown is waiting now, and nothing comes unasked" {
  set_time_limit(480s)
  tab = open_ticked()
  tab.press_in("Shop", "enter")
  var world = World(), times_cut_short = 0
  for second in 0..90 {
    // The learner twice asks for every link, but never for the cause. The first chain then shrinks
    // and turns from frames to cranks. The second loses its want of a wheel.
    if second is 8 | 56 {
      for _ in lines(tab).size..trace(world.factory, Int(Station.shop)).links.size {
        tab.click("Why?")
      }
    }

    before = lines(tab)
    run_for(tab, 1)
    world.run_for(1)
    (shown, links) = (lines(tab), trace(world.factory, Int(Station.shop)).links.map(link_in_words))
    expect tab.is_visible("Why?") == (links.size > 0)
    if links.is_empty() { continue }
    expect shown == links[..shown.size]
    expect shown.size == 1 or shown == before[..shown.size]
    if shown.size < before.size { times_cut_short += 1 }
  }

  expect times_cut_short == 3
}

test "links that have left the story don't come back unasked" {
  set_time_limit(240s)
  tab = open_ticked()
  run_for(tab, 8)
  tab.press_in("Shop", "enter")
  for _ in 0..3 { tab.click("Why?") }
  whole = lines(tab)
  tab.click("Pause")
  wait(250ms)
  tab.click("Resume")
  expect lines(tab) == whole[..1]
  for _ in 0..3 { tab.click("Why?") }
  expect lines(tab) == whole
}
