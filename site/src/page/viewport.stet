// Which part of the world the canvas shows.
import shading { Camera2d, Vec2, vec2 }
import extra/gestures { Motion }
import extra/zoomable/zoom { Extent, Zoom, drawn_at, point_at }
import ../floor/plan { world_size }

pub const closest_zoom = 6.0

// The width and height are the canvas's, in CSS pixels.
pub data Viewport { width: F64 = 1.0, height: F64 = 1.0, zoom: Zoom = Zoom() }

// How many pixels one of the world's units takes when the whole world is in view.
fn Viewport.fit(self) -> F64 { min(@width / F64(world_size.x), @height / F64(world_size.y)) }

fn Viewport.across(self) -> Extent { Extent(@width, F64(world_size.x) * @fit()) }

fn Viewport.down(self) -> Extent { Extent(@height, F64(world_size.y) * @fit()) }

pub fn Viewport.pixels_per_unit(self) -> F64 { @fit() * @zoom.scale }

pub fn Viewport.camera(self) -> Camera2d {
  top_left = @point_under(0.0, 0.0)
  Camera2d { top_left, size: @point_under(@width, @height) - top_left }
}

pub fn Viewport.point_under(self, x: F64, y: F64) -> Vec2 {
  share_across = point_at(x, @zoom.x, @zoom.scale, @across())
  share_down = point_at(y, @zoom.y, @zoom.scale, @down())
  vec2(F32(share_across), F32(share_down)) * world_size
}

pub fn Viewport.pixel_of(self, point: Vec2) -> (F64, F64) {
  share = (point / world_size).to_f64()
  (
    drawn_at(share.x, @zoom.x, @zoom.scale, @across()),
    drawn_at(share.y, @zoom.y, @zoom.scale, @down()),
  )
}

pub fn Viewport.follow(edit self, motion: Motion) {
  (across, down) = (@across(), @down())
  @zoom.follow(motion, across, down, closest_zoom)
}
