// The page's viewport, and all that can pan or zoom it.
import shading { Vec2 }
import extra/gestures
import ./viewport { Viewport }

pub var viewport = Viewport {}

pub fn resize(width: F64, height: F64) {
  if (width, height) != (@viewport.width, @viewport.height) {
    @viewport = Viewport { ..@viewport, width, height }
  }
}

pub fn follow(motion: gestures.Motion) { @viewport.follow(motion) }

pub fn turn_wheel(event: PointerEvent) {
  @viewport.follow(gestures.wheel(event, always_zooms: true))
}

pub fn press_key(event: KeyEvent) {
  // The focus is on one of the stage's buttons, and none of those has its own use for these keys.
  on_stage = KeyEvent { ..event, target_is_self: true }
  @viewport.follow(gestures.key(on_stage, @viewport.width, @viewport.height) else return)
  event.prevent_default()
}

pub fn zoom_by(scale: F64) {
  middle = gestures.Motion { x: @viewport.width / 2.0, y: @viewport.height / 2.0, scale }
  @viewport.follow(middle)
}

// Brings a point as near to the middle of the canvas as the world's edges allow.
pub fn pan_to(point: Vec2) {
  (x, y) = @viewport.pixel_of(point)
  (middle_x, middle_y) = (@viewport.width / 2.0, @viewport.height / 2.0)
  @viewport.follow(gestures.Motion { x: middle_x, y: middle_y, dx: middle_x - x, dy: middle_y - y })
}
