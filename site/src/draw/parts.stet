// A picture of each part. An assembly is drawn as the pieces of its recipe, each in its slot.
import math { pi, tau }
import shading { Rgb, Vec2, direction, vec2, white }
import ../rules/part { Part, recipe }
import ./palette { of_part }
import ./pen { Pen }
import ./sketch { Sketch }

// Where one piece goes in its product's picture.
pub data Slot { part: Part, pen: Pen }

// A bicycle faces left, and these are the joints of its frame.
pub const rear_hub = vec2(0.6, 0.22)
pub const front_hub = vec2(-0.6, 0.22)
pub const bracket = vec2(0.1, 0.26)
pub const seat_post = vec2(0.27, -0.38)
pub const head_tube = vec2(-0.38, -0.42)
pub const wheel_radius: F32 = 0.39

const frame_size: F32 = 0.66
const all_slots = Part.all.map(product => pair_up(recipe(product), slot_pens(product)))

pub fn slots(product: Part) -> [Slot] { all_slots[Int(product)] }

fn pair_up(parts: [Part], pens: [Pen]) -> List<Slot> {
  require parts.size == pens.size

  List.filled_by(parts.size, i => Slot { part: parts[i], pen: pens[i] })
}

// These are in the order of the recipe.
fn slot_pens(product: Part) -> List<Pen> {
  middle = Vec2.zero()
  match product {
    :spoke | :tire | :tube | :screw | :pad | :cog => []
    :rim | :ride => [Pen(middle, 1)]
    :pedal => [Pen(vec2(-0.3, 0), 0.7), Pen(vec2(0.45, 0), 0.55, angle: F32(pi))]
    :wheel => [Pen(middle, 0.82)] + List.filled_by(6, i => spoke_pen(i)) + [Pen(middle, 1)]
    :frame => frame_pens()
    :handlebar => [Pen(middle, 1), Pen(vec2(0, 0.3), 0.5, angle: F32(pi / 2))]
    :saddle => [
      Pen(vec2(0, -0.3), 1),
      Pen(vec2(-0.1, 0.35), 0.42, angle: 1.1),
      Pen(vec2(0.5, 0.35), 0.42, angle: 2),
    ]
    :crank => [
      Pen(middle, 0.58),
      Pen(vec2(-0.7, 0.4), 0.48, angle: -0.52),
      Pen(vec2(0.7, -0.4), 0.48, angle: 2.62),
    ]
    :bicycle => [
      Pen(middle, frame_size),
      Pen(front_hub, wheel_radius),
      Pen(rear_hub, wheel_radius),
      Pen(bracket, 0.21),
      Pen(head_tube + vec2(0.01, -0.1), 0.22),
      Pen(seat_post + vec2(-0.02, -0.07), 0.19),
    ]
  }
}

fn spoke_pen(i: Int) -> Pen {
  Pen.spanning(Vec2.zero(), direction(F32(i) * F32(tau) / 6 + 0.3) * 0.7, 0.55)
}

fn frame_pens() -> List<Pen> {
  (seat, head) = (bracket.mix(seat_post, 0.85), head_tube.mix(front_hub, 0.18))
  tubes = [
    (bracket, seat_post),
    (seat, head),
    (head, bracket),
    (bracket, rear_hub),
    (rear_hub, seat),
    (head_tube, front_hub),
  ]
  tubes.map(((from, to)) => Pen.spanning(from / frame_size, to / frame_size, 0.42))
}

// `serial` chooses the paint of a frame, and `spin` turns a bicycle's wheels and crank.
pub fn draw_part(edit sketch: Sketch, part: Part, pen: Pen, serial: Int = 0, spin: F32 = 0) {
  color = of_part(part)
  match part {
    :spoke => pen.line(edit sketch, (-1, 0), (1, 0), 0.13, color)
    :tire => pen.ring(edit sketch, 0.9, 0.17, color)
    :tube => draw_tube(edit sketch, pen, color)
    :screw => draw_screw(edit sketch, pen, color)
    :pad => draw_pad(edit sketch, pen, color)
    :cog => draw_cog(edit sketch, pen, color)
    :rim => pen.ring(edit sketch, 0.85, 0.12, color)
    :handlebar => {
      draw_part(edit sketch, :screw, pen.within(slots(part)[1].pen))
      draw_bent_tube(edit sketch, part, pen, 1)
    }
    :frame => for slot in slots(part) {
      draw_tube(edit sketch, pen.within(slot.pen), palette.paint(serial))
    }
    :bicycle => draw_bicycle(edit sketch, pen, serial, spin)
    else => for slot in slots(part) {
      draw_part(edit sketch, slot.part, pen.within(slot.pen), serial: serial)
    }
  }
}

// The wheels go behind the frame.
fn draw_bicycle(edit sketch: Sketch, pen: Pen, serial: Int, spin: F32) {
  for i in [1, 2, 0, 3, 4, 5] {
    slot = slots(:bicycle)[i]
    turn = Pen(Vec2.zero(), 1, angle: if slot.part is :wheel | :crank { spin } else { 0 })
    draw_part(edit sketch, slot.part, pen.within(slot.pen).within(turn), serial: serial)
  }
}

fn draw_tube(edit sketch: Sketch, pen: Pen, color: Rgb) {
  pen.line(edit sketch, (-1, 0), (1, 0), 0.24, color)
}

// A tube on its way to being a rim or a handlebar, as `bend` goes from 0.0 to 1.0.
pub fn draw_bent_tube(edit sketch: Sketch, product: Part, pen: Pen, bend: F32) {
  steps = if product == :rim { 20 } else { 6 }
  points = List.filled_by(steps + 1, i => {
    along = F32(i) / F32(steps) * 2 - 1
    bent = if product == :rim {
      direction(F32(pi) * (0.5 - along)) * 0.85
    } else {
      vec2(along * 0.95, -0.1 - min(along * along * 1.2, 0.42))
    }

    pen.place(vec2(along, 0).mix(bent, bend))
  })

  sketch.polyline(
    points,
    pen.width_of(0.22),
    pen.ghost else of_part(:tube).mix(of_part(product), bend),
  )
}

fn draw_screw(edit sketch: Sketch, pen: Pen, color: Rgb) {
  pen.line(edit sketch, (-0.7, 0), (0.8, 0), 0.32, color * 0.75)
  for x in [F32(-0.2), 0.15, 0.5] {
    pen.line(edit sketch, (x - 0.06, -0.2), (x + 0.06, 0.2), 0.14, color)
  }

  pen.line(edit sketch, (-0.72, -0.3), (-0.72, 0.3), 0.42, color)
}

fn draw_pad(edit sketch: Sketch, pen: Pen, color: Rgb) {
  pen.line(edit sketch, (-0.75, 0.04), (0.4, 0.04), 0.42, color)
  pen.line(edit sketch, (0.15, 0), (0.62, -0.02), 0.66, color)
  pen.line(edit sketch, (0.15, -0.14), (0.62, -0.16), 0.1, color.mix(white, 0.4))
}

fn draw_cog(edit sketch: Sketch, pen: Pen, color: Rgb) {
  for i in 0..4 {
    tooth = direction(F32(i) * F32(pi) / 4) * 0.82
    pen.line(edit sketch, (tooth.x, tooth.y), (-tooth.x, -tooth.y), 0.3, color * 0.8)
  }

  pen.disc(edit sketch, (0, 0), 0.7, color)
  pen.disc(edit sketch, (0, 0), 0.25, palette.ink)
}
