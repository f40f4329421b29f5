// A pen draws a small picture, whose own coordinates run from -1 to 1, somewhere in the world.
import shading { Rgb, Vec2, direction, vec2 }
import ./sketch { Sketch }

// `axis` is where the picture's (1, 0) lands, from `at`. Widths are scaled by `weight` alone, so a
// tube can be stretched without growing fat. With a `ghost`, everything is drawn in that color.
// `swell` is added to every width, in the world's units.
pub data Pen { at: Vec2, axis: Vec2, weight: F32, ghost: Rgb? = none, swell: F32 = 0 }

pub fn Pen.new(at: Vec2, size: F32, angle: F32 = 0) -> Pen {
  Pen { at, axis: direction(angle) * size, weight: size }
}

// A pen for a picture that reaches from one point to another.
pub fn Pen.spanning(from: Vec2, to: Vec2, weight: F32) -> Pen {
  Pen { at: (from + to) / 2, axis: (to - from) / 2, weight }
}

pub fn Pen.place(self, point: Vec2) -> Vec2 { @at + @stretch(point) }

fn Pen.stretch(self, span: Vec2) -> Vec2 { @axis * span.x + @axis.perpendicular() * span.y }

pub fn Pen.width_of(self, width: F32) -> F32 { width * @weight + @swell }

// A pen for a picture inside this one, where `inner` is given in this one's coordinates.
pub fn Pen.within(self, inner: Pen) -> Pen {
  Pen { ..self, at: @place(inner.at), axis: @stretch(inner.axis), weight: @weight * inner.weight }
}

pub fn Pen.toward(self, other: Pen, share: F32) -> Pen {
  Pen {
    ..self,
    at: @at.mix(other.at, share),
    axis: @axis.mix(other.axis, share),
    weight: @weight + (other.weight - @weight) * share,
  }
}

pub fn Pen.line(
  self,
  edit sketch: Sketch,
  from: (F32, F32),
  to: (F32, F32),
  width: F32,
  color: Rgb,
) {
  sketch.line(
    @place(vec2(from.0, from.1)),
    @place(vec2(to.0, to.1)),
    @width_of(width),
    @ghost else color,
  )
}

pub fn Pen.disc(self, edit sketch: Sketch, at: (F32, F32), radius: F32, color: Rgb) {
  @line(edit sketch, at, at, radius * 2, color)
}

pub fn Pen.ring(self, edit sketch: Sketch, radius: F32, width: F32, color: Rgb) {
  sketch.ring(@at, radius * @axis.length(), @width_of(width), @ghost else color)
}
