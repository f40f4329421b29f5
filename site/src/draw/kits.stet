// The work on a bench's mat. Pieces that haven't come yet are drawn as ghosts, and the others close
// up as the product is built.
import shading { Rgb, Vec2, direction, fract, random, smoothstep, srgb, vec2 }
import ../floor/plan { Station }
import ../floor/world { World }
import ../rules/bench { Bench, pick_ticks }
import ../rules/kit { Kit }
import ../rules/part { Part }
import ./benches { mat_center }
import ./palette
import ./parts { draw_bent_tube, draw_part, slots }
import ./pen { Pen }
import ./sketch { Sketch }

const faint = srgb(0x35619a)

// How far apart the pieces lie before they're joined.
const looseness: F32 = 0.16

pub fn draw_kit(edit sketch: Sketch, world: World, station: Station) {
  bench = world.factory.benches[Int(station)]
  (kit, pen, progress) = (bench.kit, mat_pen(station), build_progress(bench))
  if slots(kit.product).is_empty() {
    draw_part(edit sketch, kit.product, Pen { ..pen, ghost: faint })
    if progress > 0 {
      draw_part(edit sketch, kit.product, pen.within(Pen(Vec2.zero(), progress.sqrt())))
    }
  } else {
    draw_pieces(edit sketch, kit, pen, progress)
  }

  draw_pick(edit sketch, world, station)
  if progress > 0 and world.factory.can_work(Int(station)) {
    draw_sparks(edit sketch, pen, bench.ticks_worked + 977 * Int(station))
  }
}

fn mat_pen(station: Station) -> Pen {
  size = match station.product {
    :bicycle | :ride => station.half.x * 0.76
    :frame => station.half.x * 0.62
    else => station.half.y * 0.62
  }

  Pen(
    mat_center(station)
      + vec2(0, if station.product is :bicycle | :frame { size * 0.06 } else { 0 }),
    size,
  )
}

fn build_progress(bench: Bench) -> F32 {
  if bench.kit.missing.is_empty() {
    F32(bench.effort) / F32(bench.product().build_ticks)
  } else {
    0
  }
}

// Of several slots for the same part, the first ones are filled first.
fn is_filled(kit: Kit, slot: Int) -> Bool {
  all = slots(kit.product)
  part = all[slot].part
  all[slot..].count(it => it.part == part) > kit.missing.count(it => it == part)
}

fn slot_pen(kit: Kit, pen: Pen, slot: Int, progress: F32) -> Pen {
  inner = slots(kit.product)[slot].pen
  pen.within(Pen { ..inner, at: inner.at * (1 + looseness * smoothstep(0.6, 0, progress)) })
}

fn draw_pieces(edit sketch: Sketch, kit: Kit, pen: Pen, progress: F32) {
  if kit.product is not :rim | :handlebar and progress > 0.7 {
    draw_part(edit sketch, kit.product, pen, serial: kit.serial)
    return
  }

  for i, slot in slots(kit.product) {
    if is_filled(kit, i) { continue }
    draw_part(edit sketch, slot.part, Pen { ..slot_pen(kit, pen, i, 0), ghost: faint })
  }

  for i, slot in slots(kit.product) {
    if not is_filled(kit, i) { continue }
    if slot.part == :tube and kit.product != :frame {
      draw_bent_tube(edit sketch, kit.product, pen, smoothstep(0, 0.85, progress))
    } else {
      draw_part(edit sketch, slot.part, slot_pen(kit, pen, i, progress), serial: kit.serial)
    }
  }
}

pub fn belt_being_picked(world: World, bench: Size) -> Size? {
  if world.factory.benches[bench].effort > 0 { world.factory.supply_for(bench) } else { none }
}

// The piece that's on its way from a bin to its slot.
fn draw_pick(edit sketch: Sketch, world: World, station: Station) {
  index = belt_being_picked(world, Int(station)) else return
  (bench, belt) = (world.factory.benches[Int(station)], world.factory.belts[index])
  piece = belt.bins[0].pieces.last() else panic("a bin is never empty")
  slot = next_slot(bench.kit, piece.part)
  in_bin = Pen(world.routes[index].spot(1).at, 1.5)
  pen = in_bin.toward(
    slot_pen(bench.kit, mat_pen(station), slot, 0),
    smoothstep(0, F32(pick_ticks), F32(bench.effort)),
  )
  draw_part(edit sketch, piece.part, pen, serial: piece.serial)
}

// Outlines the empty slot that a bench is waiting to fill.
pub fn draw_wanted_piece(
  edit sketch: Sketch,
  world: World,
  station: Station,
  part: Part,
  color: Rgb,
) {
  kit = world.factory.benches[Int(station)].kit
  pen = slot_pen(kit, mat_pen(station), next_slot(kit, part), 0)
  draw_part(edit sketch, part, Pen { ..pen, ghost: color, swell: 0.65 })
  draw_part(edit sketch, part, Pen { ..pen, ghost: palette.night, swell: 0.1 })
}

fn next_slot(kit: Kit, part: Part) -> Int {
  for i, slot in slots(kit.product) {
    if slot.part == part and not is_filled(kit, i) { return i }
  }

  panic("the kit isn't missing that part")
}

// Each burst comes from a new place on the work.
fn draw_sparks(edit sketch: Sketch, pen: Pen, ticks: Int) {
  (burst, age) = (ticks / 26, F32(ticks % 26) / 26)
  source = pen.place(vec2(random(burst) - 0.5, (random(burst + 50) - 0.5) * 0.7))
  sketch.glow(source, 2.6, palette.lamplight * ((1 - age) * (1 - age) * 0.5))
  for i in 0..5 {
    flight = direction(random(burst * 5 + i) * 6.3) * (1.5 + fract(F32(i) * 0.37) * 2)
    sketch.line(
      source + flight * age * 0.75,
      source + flight * age,
      0.22 * (1 - age),
      palette.lamplight,
    )
  }
}
