// What the pointer does on the canvas. A tap chooses a thing, and a drag from a bench draws a belt.
// Any other drag pans, and a pinch zooms.
import extra/gestures
import ../floor/stroke { Stroke }
import ../floor/touch { Thing, Touch }
import ./camera
import ./plates { plate_under }
import ./state

pub var is_over_something = false

// There's a stroke from the moment that a bench is pressed, but it's only shown once it has moved.
var stroke: Stroke? = none
var has_moved = false
var pointers = gestures.Pointers.new()

pub live shown_stroke = if @has_moved { @stroke } else { none }

fn touch_of(event: PointerEvent) -> Touch {
  Touch { at: camera.viewport.point_under(event.x, event.y), plate: plate_under(event) }
}

pub fn press(event: PointerEvent) {
  if event.button != 0 { return }
  @pointers.press(event)
  touch = touch_of(event)
  @stroke = if @pointers.count() == 1 and touch.bench() is some(from) {
    Stroke(from, touch.at)
  } else {
    none
  }

  @has_moved = false
}

pub fn move(event: PointerEvent) {
  touch = touch_of(event)
  @is_over_something = touch.thing(state.world) is not none
  motion = @pointers.move(event) else return
  @has_moved = true
  if edit @stroke is some(drawing) { drawing.reach(touch) } else { camera.follow(motion) }
}

pub fn lift(event: PointerEvent) {
  drawn = @stroke.take()
  if @pointers.lift(event) {
    // A bar is so thin that a finger may roll off it in the course of a tap.
    if drawn is some(begun) { return state.choose(Thing.bench(begun.from)) }
    state.choose(touch_of(event).thing(state.world))
  } else if drawn is some(finished) {
    state.finish_stroke(finished)
  }
}

pub fn cancel(event: PointerEvent) {
  @pointers.cancel(event)
  @stroke = none
}
