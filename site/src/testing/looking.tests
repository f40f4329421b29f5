// Helpers that look at the page's picture.
import shading { Vec2, vec2 }
import test_tabs { BrowserTab, css, wait }
import ../floor/plan { Station }
import ./acting { pixels_per_unit }
import ./floors { usual_route }

// These are written apart from the palette, so that they're a check on it.
pub const amber = 0xffa826
pub const blue = 0x6f9fdc
pub const red = 0xff4d55

pub fn look(tab: BrowserTab) {
  tab.set_gpu_drawing(true)
  wait(500ms)
  tab.set_gpu_drawing(false)
}

// Whether the picture has about this color, which is written as in CSS, at a place in the world.
pub fn shows(tab: BrowserTab, at: Vec2, hex: Int) -> Bool {
  seen = tab.color_at(css("canvas"), F64(at.x) * pixels_per_unit, F64(at.y) * pixels_per_unit)
  wanted = [hex >> 16, (hex >> 8) & 255, hex & 255]
  every i, channel in [Int(seen.r), Int(seen.g), Int(seen.b)] { (channel - wanted[i]).abs() <= 14 }
}

// A lit belt has an edge of the chain's color. This looks on the side that has no wire for cards.
pub fn is_lit(tab: BrowserTab, from: Station, to: Station, color: Int) -> Bool {
  spot = usual_route(from, to).spot(0.3)
  shows(tab, spot.at + spot.heading.perpendicular() * 2.1, color)
}

// The beacon is a ring round the bench, and this looks at its left side.
pub fn has_beacon(tab: BrowserTab, station: Station) -> Bool {
  shows(tab, station.center - vec2(station.half.x + 1.5, 0), red)
}
