// What the pointer does on the canvas. A tap chooses a thing, and a drag from a bench draws a belt.
// Any other drag pans, and a pinch or the wheel zooms. Keys can pan and zoom too.
import shading { Vec2 }
import extra/gestures
import ../floor/stroke { Stroke }
import ../floor/world { Thing }
import ./plates { plate_under }
import ./state
import ./viewport { Viewport }

pub var viewport = Viewport {}
pub var is_over_something = false

// There's a stroke from the moment that a bench is pressed, but it's only shown once it has moved.
var stroke: Stroke? = none
var has_moved = false
var pointers = gestures.Pointers.new()

pub live shown_stroke = if @has_moved { @stroke } else { none }

pub fn resize(width: F64, height: F64) {
  if (width, height) != (@viewport.width, @viewport.height) {
    @viewport = Viewport { ..@viewport, width, height }
  }
}

// Names and bars lie over the floor, so they come first.
fn thing_under(event: PointerEvent) -> Thing? {
  if plate_under(event) is some(station) { return Thing.bench(station) }
  state.world.thing_at(@viewport.point_under(event.x, event.y))
}

pub fn press(event: PointerEvent) {
  if event.button != 0 { return }
  @pointers.press(event)
  @stroke = if @pointers.count() == 1 and thing_under(event) is some(:bench(from)) {
    Stroke(from, @viewport.point_under(event.x, event.y))
  } else {
    none
  }

  @has_moved = false
}

pub fn move(event: PointerEvent) {
  @is_over_something = thing_under(event) is not none
  motion = @pointers.move(event) else return
  @has_moved = true
  if edit @stroke is some(drawing) {
    drawing.reach(@viewport.point_under(event.x, event.y), plate: plate_under(event))
  } else {
    @viewport.follow(motion)
  }
}

pub fn lift(event: PointerEvent) {
  drawn = @stroke.take()
  if @pointers.lift(event) {
    // A bar is so thin that a finger may roll off it in the course of a tap.
    state.choose(if drawn is some(begun) { Thing.bench(begun.from) } else { thing_under(event) })
  } else if drawn is some(finished) {
    state.finish_stroke(finished)
  }
}

pub fn cancel(event: PointerEvent) {
  @pointers.cancel(event)
  @stroke = none
}

pub fn turn_wheel(event: PointerEvent) {
  @viewport.follow(gestures.wheel(event, always_zooms: true))
}

pub fn press_key(event: KeyEvent) {
  // The focus is on one of the stage's buttons, and none of those has its own use for these keys.
  on_stage = KeyEvent { ..event, target_is_self: true }
  @viewport.follow(gestures.key(on_stage, @viewport.width, @viewport.height) else return)
  event.prevent_default()
}

pub fn zoom_by(scale: F64) {
  middle = gestures.Motion { x: @viewport.width / 2.0, y: @viewport.height / 2.0, scale }
  @viewport.follow(middle)
}

// Brings a point as near to the middle of the canvas as the world's edges allow.
pub fn pan_to(point: Vec2) {
  (x, y) = @viewport.pixel_of(point)
  (middle_x, middle_y) = (@viewport.width / 2.0, @viewport.height / 2.0)
  @viewport.follow(gestures.Motion { x: middle_x, y: middle_y, dx: middle_x - x, dy: middle_y - y })
}
