// A list of shapes, from back to front. Every shape is a rounded box, which can also be a disc, a
// ring, a line or a glow, so one shader draws the whole world.
import gpu
import graphics { RenderPass }
import shading { Quad, Rgb, Rgba, Vec2, abs, black, rgba, smoothstep, vec2 }
import ./palette

// `axis` is the direction of the box's own x. With an `outline`, only a line of that width is drawn
// along its edge. The color is premultiplied, so one with no alpha adds light.
data Shape {
  center: Vec2,
  axis: Vec2,
  half: Vec2,
  corner: F32,
  outline: F32,
  blur: F32,
  color: Rgba,
}

// `opacity` and `dimness` apply to the shapes that are added while they're set.
pub type Sketch { shapes: List<Shape> = [], pub opacity: F32 = 1, pub dimness: F32 = 0 }

pub const rightward = vec2(1, 0)

pub fn Sketch.new() -> Sketch { Sketch {} }

pub fn Sketch.box(
  edit self,
  center: Vec2,
  half: Vec2,
  corner: F32,
  color: Rgb,
  axis: Vec2 = rightward,
  outline: F32 = 0,
  blur: F32 = 0,
  alpha: F32 = 1,
) {
  paint = color.mix(palette.night, @dimness).opaque() * (alpha * @opacity)
  @shapes.push(Shape { center, axis, half, corner, outline, blur, color: paint })
}

pub fn Sketch.disc(edit self, center: Vec2, radius: F32, color: Rgb) {
  @box(center, vec2(radius, radius), radius, color)
}

pub fn Sketch.ring(edit self, center: Vec2, radius: F32, width: F32, color: Rgb) {
  @box(center, vec2(radius, radius), radius, color, outline: width)
}

// A line with round ends.
pub fn Sketch.line(edit self, from: Vec2, to: Vec2, width: F32, color: Rgb) {
  half = vec2((to - from).length() + width, width) / 2
  @box((from + to) / 2, half, half.y, color, axis: (to - from).normalize() else rightward)
}

pub fn Sketch.polyline(edit self, points: [Vec2], width: F32, color: Rgb) {
  for i in 1..points.size { @line(points[i - 1], points[i], width, color) }
}

// The soft shadow of a box that stands `height` above the floor.
pub fn Sketch.shadow(edit self, center: Vec2, half: Vec2, height: F32) {
  @box(
    center + vec2(0.4, 0.9) * height,
    half,
    min(half.x, half.y) / 2,
    black,
    blur: height,
    alpha: 0.6,
  )
}

// Adds light, which fades to nothing at `radius`.
pub fn Sketch.glow(edit self, center: Vec2, radius: F32, color: Rgb) {
  (light, core) = (color * (@opacity * (1 - @dimness)), radius / 2)
  @shapes.push(Shape {
    center,
    axis: rightward,
    half: vec2(core, core),
    corner: core,
    outline: 0,
    blur: core,
    color: rgba(light.r, light.g, light.b, 0),
  })
}

// `pixel` is the width of one of the picture's pixels, in the camera's units.
pub fn Sketch.draw(self, edit pass: RenderPass, pixel: F32) {
  pass.draw_quads(
    gpu.Buffer.of(@shapes),
    :premultiplied,
    shape => shape.quad(pixel),
    (fragment, shape) => shape.color * shape.coverage(fragment.position_2d(), pixel),
  )
}

fn Shape.quad(self, pixel: F32) -> Quad {
  reach = @half + (@outline / 2 + @blur + pixel)
  Quad { center: @center, across: @axis * reach.x, down: @axis.perpendicular() * reach.y }
}

fn Shape.coverage(self, point: Vec2, pixel: F32) -> F32 {
  offset = point - @center
  beyond = vec2(offset.dot(@axis), offset.dot(@axis.perpendicular())).abs() - @half + @corner
  edge = beyond.max(Vec2.zero()).length() + min(max(beyond.x, beyond.y), 0) - @corner
  distance = if @outline > 0 { abs(edge) - @outline / 2 } else { edge }
  softness = @blur + pixel * 0.6
  smoothstep(softness, -softness, distance)
}
