// Helpers that open the page and act on it.
import shading { Vec2 }
import test_tabs { BrowserTab, css, open_blank_tab, wait }

// At this size of window, the canvas is just the shape of the world, at five pixels to a unit.
const window = (880 + 320, 640)
pub const pixels_per_unit = 5.0

// The page as a visitor finds it. Drawing in software is slow, so it's off until `look` is called.
pub fn open_page(size: (Int, Int) = window, has_touch_screen: Bool = false) -> BrowserTab {
  tab = open_blank_tab()
  tab.add_gpu()
  if has_touch_screen { tab.add_touch_screen() }
  tab.resize(size.0, size.1)
  tab.set_frame_rate(4)
  tab.set_gpu_drawing(false)
  tab.visit("/")
  wait(750ms)
  tab
}

// The page with an empty floor and time stopped, so that it's the same as a new World.
pub fn open_floor() -> BrowserTab {
  tab = open_page()
  tab.click("Stop")
  tab.click("Start over")
  tab
}

pub fn open_floor_with_spare_wheels() -> BrowserTab {
  tab = open_floor()
  for label in ["from Spokes", "from Tires", "from Rims", "to Bicycles"] {
    tab.press_in("Spare wheels", "enter")
    tab.click("Lay a belt {label}")
  }

  tab
}

// Lets this much of the world's time pass, and stops it again.
pub fn run_for(tab: BrowserTab, seconds: Int) {
  tab.click("Fast")
  wait(250ms * seconds)
  tab.click("Stop")
}

pub fn point_at(tab: BrowserTab, at: Vec2) {
  tab.point_at(css("canvas"), F64(at.x) * pixels_per_unit, F64(at.y) * pixels_per_unit)
}

pub fn touch(tab: BrowserTab, at: Vec2) {
  point_at(tab, at)
  tab.pointer_down()
  tab.pointer_up()
}

pub fn begin_drag(tab: BrowserTab, path: [Vec2]) {
  point_at(tab, path[0])
  tab.pointer_down()
  for at in path[1..] { point_at(tab, at) }
}

pub fn drag(tab: BrowserTab, path: [Vec2]) {
  begin_drag(tab, path)
  tab.pointer_up()
}

// These four take pixels from the window's top left corner, and so suit a window of any size.
pub fn click_at(tab: BrowserTab, x: F64, y: F64) {
  tab.point_at(css(".stage"), x, y)
  tab.pointer_down()
  tab.pointer_up()
}

pub fn drag_between(tab: BrowserTab, from: (F64, F64), to: (F64, F64)) {
  tab.point_at(css(".stage"), from.0, from.1)
  tab.pointer_down()
  tab.point_at(css(".stage"), to.0, to.1)
  tab.pointer_up()
}

pub fn tap_at(tab: BrowserTab, x: F64, y: F64) {
  tab.finger_down(css(".stage"), x, y)
  tab.finger_up()
}

pub fn swipe(tab: BrowserTab, from: (F64, F64), to: (F64, F64)) {
  tab.finger_down(css(".stage"), from.0, from.1)
  tab.finger_move(css(".stage"), to.0, to.1)
  tab.finger_up()
}
