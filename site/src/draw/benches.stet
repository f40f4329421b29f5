// A bench, with its worker and the lamp that shows what it's doing.
import shading { Rgb, Vec2, sin, srgb, vec2, white }
import ../floor/plan { Station }
import ../floor/world { World }
import ../rules/lamp { lamp_of }
import ./palette
import ./sketch { Sketch }

const overalls = srgb(0x4f86c6)
const hard_hat = srgb(0xf4ead2)

// The pool of light on the floor round a bench that's at work.
pub fn draw_worklight(edit sketch: Sketch, world: World, station: Station) {
  light = palette.lamplight * (world.warmth[Int(station)] * 0.055)
  sketch.glow(station.center, station.half.x + 12, light)
}

pub fn draw_bench(edit sketch: Sketch, world: World, station: Station) {
  (center, half) = (station.center, station.half)
  sketch.shadow(center, half, 1.2)
  sketch.box(center + vec2(0, 0.3), half + vec2(0, 0.3), 1.1, palette.dark_wood)
  sketch.box(center, half, 1.1, palette.wood * (0.7 + 0.3 * world.warmth[Int(station)]))
  sketch.box(mat_center(station), half - vec2(1, 1.2), 0.6, palette.blueprint)
  draw_worker(edit sketch, world, station)
  draw_lamp(edit sketch, lamp_place(station), lamp_color(world, station))
}

pub fn draw_pause_sign(edit sketch: Sketch, station: Station) {
  center = mat_center(station)
  sketch.box(center, station.half - vec2(1, 1.2), 0.6, palette.night, alpha: 0.6)
  for side in [F32(-1), 1] {
    sketch.box(center + vec2(side * 1.1, 0), vec2(0.65, 2), 0.3, palette.stopped)
  }
}

// The mat leaves room for a name plate along the bench's front edge.
pub fn mat_center(station: Station) -> Vec2 { station.center - vec2(0, 0.4) }

pub fn lamp_place(station: Station) -> Vec2 {
  station.center + vec2(station.half.x - 1.7, -station.half.y - 0.2)
}

fn lamp_color(world: World, station: Station) -> Rgb {
  match lamp_of(world.factory, Int(station)) {
    :working => palette.working
    :short(_) => palette.short
    :unasked => palette.unasked
    :paused => palette.stopped
  }
}

fn draw_lamp(edit sketch: Sketch, at: Vec2, color: Rgb) {
  sketch.glow(at, 3.6, color * 0.3)
  sketch.disc(at, 1.3, palette.ink)
  sketch.disc(at, 0.95, color)
  sketch.disc(at - 0.35, 0.22, color.mix(white, 0.7))
}

// The worker is seen from above, leans in to work, and is away while the bench is paused.
fn draw_worker(edit sketch: Sketch, world: World, station: Station) {
  bench = world.factory.benches[Int(station)]
  warmth = world.warmth[Int(station)]
  seat = station.center + vec2(-1, -station.half.y - 2.1)
  sketch.disc(seat, 1.3, palette.dark_wood)
  if bench.is_paused { return }

  swing = sin(F32(bench.ticks_worked % 2400) * 0.236) * warmth
  body = seat + vec2(swing * 0.15, warmth * 0.5)
  for side in [F32(-1), 1] {
    shoulder = body + vec2(side * 1.8, 0.1)
    hand = body + vec2(side * (2 - warmth * 0.8), 1.9 + warmth * 0.5 + side * swing * 0.55)
    sketch.line(shoulder, hand, 0.9, overalls * 0.7)
    sketch.disc(hand, 0.55, palette.skin(Int(station)))
  }

  sketch.box(body, vec2(2.2, 1), 1, overalls)
  sketch.disc(body + vec2(0, 0.55), 1.1, hard_hat * 0.6)
  sketch.disc(body + vec2(0, 0.15), 1.1, hard_hat)
}
