import test_tabs { css, open_tab, wait }
import ./looking { look, open_floor, shows }

with test_tabs

test "a browser with no GPU is told so" {
  tab = open_tab("/")
  wait(100ms)
  expect tab.is_visible("This page needs a browser that has WebGPU.")
}

test "the floor has benches with workers, lamps and names" {
  tab = open_floor()
  look(tab)
  expect shows(tab, 120.0, 35.0, 0x1d2c3c) and shows(tab, 2.0, 114.0, 0x3b4756)

  // The spare bench for screws has no card, so its lamp is blue.
  expect shows(tab, 7.2, 55.0, 0x173a63) and shows(tab, 12.0, 50.5, 0xf4ead2)
  expect shows(tab, 19.0, 52.5, 0x6f9fdc)
  expect tab.count(css(".plates > *")) == 17 and tab.is_visible("Spare screws")
}

test "a bench with no pieces shows the ghost of its product" {
  tab = open_floor()
  look(tab)
  expect shows(tab, 114.0, 8.8, 0x35619a) and shows(tab, 109.0, 8.8, 0x173a63)
}
