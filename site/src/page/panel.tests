// The panel holds still until the learner acts.
import test_tabs { BoundingBox, BrowserTab, css, wait }
import ../looking { click_at, heading, open_page, tap_at }

with test_tabs

fn scroll_panel(tab: BrowserTab, down: F64) { tab.scroll_by(css("aside"), 0.0, down) }

fn open_phone_at_pedals(height: Int) -> BrowserTab {
  tab = open_page(size: (390, height), has_touch_screen: true)
  tap_at(tab, 188.0, 218.0)
  expect heading(tab) == "Pedals"
  tab
}

test "in a phone's panel that's scrolled to the bottom, Pause stays put as the chain changes" {
  set_time_limit(480s)
  tab = open_phone_at_pedals(800)
  scroll_panel(tab, 2000.0)
  before = ["Pause", "from Pads"].map(label => tab.bounding_box(label))
  var lengths = Set<Int>()
  for _ in 0..120 {
    wait(500ms)
    expect ["Pause", "from Pads"].map(label => tab.bounding_box(label)) == before
    _ = lengths.add(tab.count(css(".proverb li")))
  }

  expect lengths.size >= 3
}
