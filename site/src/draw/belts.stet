// A belt, the wire beside it that its cards come back along, and the bins and cards themselves.
import shading { Vec2, sin, srgb, vec2 }
import ../floor/route { Route, Spot, belt_speed, track_outer_width }
import ../rules/belt { Belt }
import ../rules/kit { Piece }
import ../rules/part { Part }
import ./palette
import ./parts { draw_part }
import ./pen { Pen }
import ./sketch { Sketch }

// This is the colored part of a track, inside its dark edges.
pub const track_inner_width: F32 = track_outer_width - 0.7

const wire_offset: F32 = 2.3
const chevron_spacing: F32 = 3
const bin_half = vec2(2.1, 2.1)
const card_half = vec2(0.7, 1)
const card_paper = srgb(0xfff6dc)

pub fn draw_belt(edit sketch: Sketch, belt: Belt, route: Route, ticks: Int) {
  color = palette.of_part(belt.part)
  track = route.track()
  sketch.polyline(track, track_outer_width, palette.night)
  sketch.polyline(track, track_inner_width, color * 0.5)
  sketch.polyline(track, track_inner_width - 0.55, palette.night.mix(color, 0.075))
  draw_chevrons(edit sketch, belt, route, ticks)
  for i in 0..route.points.size {
    sketch.disc(beside(route.spot(F32(i) / F32(route.points.size - 1))), 0.14, card_paper * 0.4)
  }
}

// A belt that has no cards stands still.
fn draw_chevrons(edit sketch: Sketch, belt: Belt, route: Route, ticks: Int) {
  period = (chevron_spacing / belt_speed).round().to_int_clamped(1, 1000)
  color = palette.of_part(belt.part) * (if belt.issued == 0 { 0.1 } else { 0.24 })
  var along = if belt.issued == 0 { 0 } else { ticks % period }
  while along < belt.length {
    spot = route.spot(F32(along) / F32(belt.length))
    for side in [F32(-0.75), 0.75] {
      tail = spot.at - spot.heading * 0.7 + spot.heading.perpendicular() * side
      sketch.line(spot.at, tail, 0.24, color)
    }

    along += period
  }
}

// The place on the wire that's level with a spot on the belt.
fn beside(spot: Spot) -> Vec2 { spot.at - spot.heading.perpendicular() * wire_offset }

pub fn bin_place(belt: Belt, route: Route, to_go: Int) -> Vec2 {
  route.spot(1 - F32(to_go) / F32(belt.length)).at
}

pub fn card_place(belt: Belt, route: Route, to_go: Int) -> Vec2 {
  beside(route.spot(F32(to_go) / F32(belt.length)))
}

// A piece that `is_being_picked` from the first bin is drawn in flight, and so is left out here.
pub fn draw_bins(edit sketch: Sketch, belt: Belt, route: Route, is_being_picked: Bool) {
  if belt.filling is some(pieces) { draw_bin(edit sketch, route.spot(0).at, belt.part, pieces) }
  for place, bin in reverse belt.bins {
    shown = bin.pieces.size - (if place == 0 and is_being_picked { 1 } else { 0 })
    draw_bin(edit sketch, bin_place(belt, route, bin.to_go), belt.part, bin.pieces[..shown])
  }
}

fn draw_bin(edit sketch: Sketch, at: Vec2, part: Part, pieces: [Piece]) {
  half = if part == :bicycle { bin_half * vec2(1.7, 1.1) } else { bin_half }
  sketch.shadow(at, half, 0.6)
  sketch.box(at, half, 0.7, palette.of_part(part))
  sketch.box(at, half - 0.3, 0.45, palette.ink)
  for i, piece in pieces {
    draw_part(edit sketch, part, pen_in_bin(at, part, i), serial: piece.serial)
  }

  draw_card(edit sketch, at + half * vec2(-0.85, -0.85), part, -0.3, size: 0.72)
}

// The pieces of a full bin are spread evenly across it.
fn pen_in_bin(at: Vec2, part: Part, place: Int) -> Pen {
  spread = (F32(place) + 0.5) / F32(part.bin_size) * 2 - 1
  match part {
    :bicycle => Pen(at, 3)
    :spoke | :tube => Pen(at + vec2(0, spread * 1.6), 1.35)
    :screw | :pad | :pedal => Pen(at + vec2(0, spread * 1.6), 1.45)
    :tire | :rim => Pen(at + vec2(spread, spread) * 0.8, 1.2)
    else => Pen(at, 1.6)
  }
}

// Free cards hang in a row at the supplier's end of the wire, and the others hurry to join them.
pub fn draw_loose_cards(edit sketch: Sketch, belt: Belt, route: Route) {
  for place in 0..belt.free {
    draw_card(edit sketch, card_place(belt, route, place * 8), belt.part, 0)
  }

  for to_go in belt.returning {
    for lag in 1..=3 {
      trail = card_place(belt, route, to_go + lag * 7)
      sketch.glow(trail, 1.9 - F32(lag) * 0.35, card_paper * 0.13)
    }

    at = card_place(belt, route, max(to_go, belt.free * 8))
    draw_card(edit sketch, at, belt.part, sin(F32(to_go) * 0.09) * 0.35 - 0.2)
  }
}

fn draw_card(edit sketch: Sketch, at: Vec2, part: Part, tilt: F32, size: F32 = 1) {
  pen = Pen(at, 1, angle: tilt)
  sketch.box(at, card_half * size + 0.14, 0.3, palette.ink, axis: pen.axis)
  sketch.box(at, card_half * size, 0.18, card_paper, axis: pen.axis)
  stripe = pen.place(vec2(0, -0.6 * size))
  sketch.box(
    stripe,
    vec2(card_half.x, 0.4) * size,
    0.18,
    palette.of_part(part) * 0.75,
    axis: pen.axis,
  )
}
