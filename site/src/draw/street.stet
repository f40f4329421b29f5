// The people in the street, who are seen from the side, and the lamps that light it.
import math { pi }
import shading { Rgb, Vec2, direction, sin, smoothstep, srgb, vec2 }
import ../floor/plan { floor_depth, world_size }
import ../floor/street { Cyclist, Street, Walker, door_x, offstage }
import ./palette
import ./parts { bracket, draw_part, head_tube, seat_post, wheel_radius }
import ./pen { Pen }
import ./sketch { Sketch }

const pavement_y = floor_depth + 5.4
const road_y = floor_depth + 12.2
const bicycle_size: F32 = 5.2
const trousers = srgb(0x8796b5)

pub fn draw_street(edit sketch: Sketch, street: Street) {
  for x in [F32(18), 54, 90, 126] { draw_street_lamp(edit sketch, x) }
  for walker in street.leaving { draw_walker(edit sketch, walker, is_leaving: true) }
  for walker in street.queue + street.coming { draw_walker(edit sketch, walker) }
  for cyclist in street.cyclists { draw_cyclist(edit sketch, cyclist) }
  sketch.opacity = 1
}

fn draw_street_lamp(edit sketch: Sketch, x: F32) {
  (foot, top) = (vec2(x, pavement_y), vec2(x, pavement_y - 6.5))
  sketch.glow(foot + vec2(0, 2), 15, palette.lamplight * 0.03)
  sketch.line(foot, top, 0.45, palette.ink)
  sketch.line(foot - vec2(0.5, 0), foot + vec2(0.5, 0), 0.6, palette.ink)
  sketch.glow(top, 3.5, palette.lamplight * 0.4)
  sketch.disc(top, 0.8, palette.lamplight)
}

// People fade as they go beyond the sides of the world, which a wide window can show.
fn opacity_at(x: F32) -> F32 { smoothstep(offstage, 2, max(-x, x - world_size.x)) }

fn shirt(person: Int) -> Rgb { palette.paint(person * 3 + 1).mix(palette.steel, 0.25) }

fn draw_head(edit sketch: Sketch, person: Int, at: Vec2, facing: F32) {
  sketch.disc(at + vec2(-0.2 * facing, -0.22), 0.92, palette.skin(person + 1) * 0.22)
  sketch.disc(at + vec2(0.08 * facing, 0.08), 0.76, palette.skin(person))
}

fn draw_walker(edit sketch: Sketch, walker: Walker, is_leaving: Bool = false) {
  sketch.opacity = opacity_at(walker.x)
  facing: F32 = if is_leaving { 1 } else { -1 }
  stride = if walker.is_moving { sin(walker.x * 1.1) } else { 0.25 }
  hip = vec2(walker.x, pavement_y - 2.8)
  shoulder = hip + vec2(if is_leaving { 0.4 } else { 0 }, -1.9)
  sketch.line(hip, vec2(walker.x + stride, pavement_y), 0.7, trousers * 0.6)
  sketch.line(hip, vec2(walker.x - stride, pavement_y), 0.7, trousers)
  sketch.line(hip, shoulder, 1.55, shirt(walker.id))
  sketch.line(shoulder, shoulder + vec2(stride * 0.8, 2), 0.55, shirt(walker.id) * 0.6)
  head = shoulder + vec2(if is_leaving { 0.5 } else { 0 }, -1.55)
  draw_head(edit sketch, walker.id, head, facing)
  if is_leaving { draw_gloom(edit sketch, head - vec2(0, 2.2)) }
}

// A small cloud hangs over someone who has to walk home.
fn draw_gloom(edit sketch: Sketch, at: Vec2) {
  sketch.line(at - vec2(0.9, 0), at + vec2(0.9, 0), 0.9, palette.steel * 0.4)
  sketch.disc(at - vec2(0, 0.4), 0.7, palette.steel * 0.4)
}

fn draw_cyclist(edit sketch: Sketch, cyclist: Cyclist) {
  ridden = door_x - cyclist.x
  sketch.opacity = opacity_at(cyclist.x)
  y = (pavement_y - 3)
    + (road_y - pavement_y + 3 - F32(cyclist.id % 2) * 1.2) * smoothstep(0, 20, ridden)
  pen = Pen(vec2(cyclist.x, y), bicycle_size)
  spin = -ridden / (wheel_radius * bicycle_size)
  hip = pen.place(seat_post + vec2(0, -0.2))
  shoulder = pen.place(vec2(-0.02, -0.98))
  draw_leg(edit sketch, pen, hip, spin + F32(pi), trousers * 0.5)
  draw_part(edit sketch, :bicycle, pen, serial: cyclist.serial, spin: spin)
  draw_leg(edit sketch, pen, hip, spin, trousers)
  sketch.line(hip, shoulder, 1.45, shirt(cyclist.id))
  sketch.line(shoulder, pen.place(head_tube + vec2(0, -0.18)), 0.55, shirt(cyclist.id) * 0.6)
  draw_head(edit sketch, cyclist.id, shoulder + vec2(-0.6, -1.4), -1)
}

// The knee bends forward by as much as the leg is too long to reach the pedal.
fn draw_leg(edit sketch: Sketch, pen: Pen, hip: Vec2, turn: F32, color: Rgb) {
  foot = pen.place(bracket + direction(turn - 0.52) * 0.15)
  reach = foot - hip
  bend = max(7.2 - reach.length_squared() / 4, 0).sqrt()
  knee = hip + reach / 2 + reach.normalize_or_zero().perpendicular() * bend
  sketch.polyline([hip, knee, foot], 0.7, color)
}
