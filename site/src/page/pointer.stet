// What the pointer does on the canvas. A tap chooses a thing, and a drag from a bench draws a belt.
// Any other drag pans, and a pinch or the wheel zooms. Keys can pan and zoom too.
import shading { Vec2 }
import extra/gestures
import ../floor/plan { station_at }
import ../floor/stroke { Stroke }
import ./state
import ./viewport { Viewport }

pub var viewport = Viewport {}
pub var is_over_something = false

// There's a stroke from the moment that a bench is pressed, but it's only shown once it has moved.
var stroke: Stroke? = none
var has_moved = false
var pointers = gestures.Pointers.new()

pub live shown_stroke = if @has_moved { @stroke } else { none }

pub fn resize(width: F64, height: F64) {
  if (width, height) != (@viewport.width, @viewport.height) {
    @viewport = Viewport { ..@viewport, width, height }
  }
}

pub fn press(event: PointerEvent) {
  if event.button != 0 { return }
  @pointers.press(event)
  at = @viewport.point_under(event.x, event.y)
  @stroke = if @pointers.count() == 1 { station_at(at).map(from => Stroke(from, at)) } else { none }
  @has_moved = false
}

pub fn move(event: PointerEvent) {
  at = @viewport.point_under(event.x, event.y)
  @is_over_something = state.world.thing_at(at) is not none
  motion = @pointers.move(event) else return
  @has_moved = true
  if edit @stroke is some(drawing) { drawing.reach(at) } else { @viewport.follow(motion) }
}

pub fn lift(event: PointerEvent) {
  drawn = @stroke.take()
  if @pointers.lift(event) {
    state.choose(state.world.thing_at(@viewport.point_under(event.x, event.y)))
  } else if drawn is some(finished) {
    state.finish_stroke(finished)
  }
}

pub fn cancel(event: PointerEvent) {
  @pointers.cancel(event)
  @stroke = none
}

pub fn turn_wheel(event: PointerEvent) {
  @viewport.follow(gestures.wheel(event, always_zooms: true))
}

pub fn press_key(event: KeyEvent) {
  // The focus is on one of the stage's buttons, and none of those has its own use for these keys.
  on_stage = KeyEvent { ..event, target_is_self: true }
  @viewport.follow(gestures.key(on_stage, @viewport.width, @viewport.height) else return)
  event.prevent_default()
}

pub fn zoom_by(scale: F64) {
  middle = gestures.Motion { x: @viewport.width / 2.0, y: @viewport.height / 2.0, scale }
  @viewport.follow(middle)
}

// Brings a point as near to the middle of the canvas as the world's edges allow.
pub fn pan_to(point: Vec2) {
  (x, y) = @viewport.pixel_of(point)
  (middle_x, middle_y) = (@viewport.width / 2.0, @viewport.height / 2.0)
  @viewport.follow(gestures.Motion { x: middle_x, y: middle_y, dx: middle_x - x, dy: middle_y - y })
}
