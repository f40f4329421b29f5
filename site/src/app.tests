import test_tabs { css, open_tab, wait }
import ./looking { look, open_floor, shows }

with test_tabs

test "a browser with no GPU is told so" {
  tab = open_tab("/")
  wait(100ms)
  expect tab.is_visible("This page needs a browser that has WebGPU.")
}

test "the floor has benches with workers, lamps and names" {
  tab = open_floor()
  look(tab)
  expect shows(tab, 120.0, 35.0, 0x1d2c3c) and shows(tab, 2.0, 114.0, 0x3b4756)

  // The spare bench for screws has no card, so its lamp is blue.
  expect shows(tab, 7.2, 55.0, 0x173a63) and shows(tab, 12.0, 50.5, 0xf4ead2)
  expect shows(tab, 19.0, 52.5, 0x6f9fdc)
  expect tab.count(css(".plates > *")) == 17 and tab.is_visible("Spare screws")
}

test "a bench with no pieces shows the ghost of its product" {
  tab = open_floor()
  look(tab)
  expect shows(tab, 114.0, 8.8, 0x35619a) and shows(tab, 109.0, 8.8, 0x173a63)
}

test "a belt has free cards and an open bin at its start, and later full bins at its end" {
  set_time_limit(120s)
  tab = open_floor()
  tab.type("Riders a minute", "0")
  look(tab)

  // These are the bed of the belt for handlebars, and the cards that their bench can't yet use.
  expect shows(tab, 85.0, 62.05, 0x364726)
  expect shows(tab, 73.9, 59.0, 0xfff6dc) and shows(tab, 77.5, 59.0, 0xfff6dc)
  expect shows(tab, 23.0, 101.0, 0x10161f)

  // A cog has reached the bench for cranks, in a bin that carries a card.
  wait(45s)
  look(tab)
  expect shows(tab, 108.8, 94.4, 0xf0a35e) and shows(tab, 106.3, 92.9, 0xfff6dc)
  expect not shows(tab, 77.5, 59.0, 0xfff6dc)
}

test "a rider walks up to the shop, and waits at its door" {
  tab = open_floor()
  look(tab)
  expect shows(tab, 143.4, 112.0, 0x3b4756)
  wait(15s)
  look(tab)
  expect shows(tab, 143.0, 109.3, 0xf2c9a5)
}
