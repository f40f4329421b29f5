// Helpers that read the page's words, and find where its elements are.
import test_tabs { BoundingBox, BrowserTab, css, role, wait }
import ../floor/plan { Station }

// The bench or the belt that the panel is about. It's none if nothing is chosen.
pub fn heading(tab: BrowserTab) -> Text? {
  headings = tab.texts(css("h2"))
  expect headings.size <= 1
  headings.first()
}

// The lines of the chain, as far as it has been told.
pub fn lines(tab: BrowserTab) -> List<Text> { tab.texts(css(".proverb li")) }

pub fn trail_lines(tab: BrowserTab) -> List<Text> { tab.texts(css(".trail li")) }

// A lesson is only marked in the next frame, so this waits for one.
pub fn has_passed(tab: BrowserTab, lesson: Int) -> Bool {
  wait(250ms)
  label = tab.texts(role(:tab))[lesson - 1]
  expect label == "{lesson}" or label == "{lesson} ✓"
  label == "{lesson} ✓"
}

// The four figures that are shown under Now: sales, parts in bins, riders turned away, and cards.
pub fn floor_figures(tab: BrowserTab) -> List<Text> { tab.texts(css("dd")) }

pub fn latest_figures(tab: BrowserTab) -> List<Text> { tab.texts(css("td:nth-child(2)")) }

pub fn earlier_figures(tab: BrowserTab) -> List<Text> { tab.texts(css("td:nth-child(3)")) }

pub fn bar_of(station: Station, inside: Str = "") -> Text {
  css(".bar[aria-label^='{station.label}:'] {inside}")
}

pub fn is_within(inner: BoundingBox, outer: BoundingBox) -> Bool {
  outer.x <= inner.x <= outer.x + outer.width - inner.width
    and outer.y <= inner.y <= outer.y + outer.height - inner.height
}
