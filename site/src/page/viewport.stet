// Which part of the world the canvas shows.
import shading { Camera2d, Vec2, vec2 }
import ../floor/plan { world_size }

// The canvas's size, in CSS pixels.
pub data Viewport { width: F64 = 1.0, height: F64 = 1.0 }

// How many pixels one of the world's units takes.
pub fn Viewport.scale(self) -> F64 { min(@width / F64(world_size.x), @height / F64(world_size.y)) }

pub fn Viewport.camera(self) -> Camera2d {
  size = vec2(F32(@width), F32(@height)) / F32(@scale())
  Camera2d { top_left: (world_size - size) / 2, size }
}

pub fn Viewport.point_under(self, x: F64, y: F64) -> Vec2 {
  @camera().top_left + vec2(F32(x), F32(y)) / F32(@scale())
}

pub fn Viewport.pixel_of(self, point: Vec2) -> (F64, F64) {
  offset = point - @camera().top_left
  (F64(offset.x) * @scale(), F64(offset.y) * @scale())
}
