// Helpers for tests that open the page and look at its picture.
import test_tabs { BrowserTab, TestColor, css, open_blank_tab, wait }

// At this size of window, the canvas is just the shape of the world, at five pixels to a unit.
const window = (880 + 320, 640)
const pixels_per_unit = 5.0

// Drawing in software is slow, so it's left off until `look` is called.
pub fn open_floor() -> BrowserTab {
  tab = open_blank_tab()
  tab.add_gpu()
  tab.resize(window.0, window.1)
  tab.set_frame_rate(4)
  tab.set_gpu_drawing(false)
  tab.visit("/")
  wait(750ms)
  tab
}

pub fn look(tab: BrowserTab) {
  tab.set_gpu_drawing(true)
  wait(500ms)
  tab.set_gpu_drawing(false)
}

pub fn color_at(tab: BrowserTab, x: F64, y: F64) -> TestColor {
  tab.color_at(css("canvas"), x * pixels_per_unit, y * pixels_per_unit)
}

// Whether the picture has about this color, which is written as in CSS, at a place in the world.
pub fn shows(tab: BrowserTab, x: F64, y: F64, hex: Int) -> Bool {
  seen = color_at(tab, x, y)
  wanted = [hex >> 16, (hex >> 8) & 255, hex & 255]
  every i, channel in [Int(seen.r), Int(seen.g), Int(seen.b)] { (channel - wanted[i]).abs() <= 14 }
}
