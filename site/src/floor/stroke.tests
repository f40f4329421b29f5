import ../testing/floors { on_bare_floor }
import ./world { World }

fn drag(from: Station, to: Vec2) -> Stroke {
  var stroke = Stroke(from, from.center)
  stroke.reach(Touch { at: to })
  stroke
}

test "a belt runs from supplier to customer, whichever end it's drawn from" {
  factory = World().factory
  for stroke in [drag(:tires, Station.wheels.center), drag(:wheels, Station.tires.center)] {
    expect stroke.finish(factory)
      == Drawn { from: :tires, to: :wheels, path: [Station.tires.center, Station.wheels.center] }
  }
}

test "a belt has to end on a bench that fits" {
  factory = World().factory
  expect drag(:tires, on_bare_floor).finish(factory) fails Mistake.ends_nowhere
  expect drag(:tires, Station.frames.center).finish(factory) fails Mistake.no_use(:frames)
  expect drag(:tires, Station.tires.center).finish(factory) fails Mistake.no_use(:tires)
}

test "an endless scribble stays on the floor, stops growing, and can still be finished" {
  var stroke = drag(:tires, vec2(-500, 900))
  expect stroke.points[1] == vec2(2.5, 107.5)
  for i in 0..2000 { stroke.reach(Touch { at: vec2(F32(i % 2) * 5 + 60, 50) }) }
  stroke.reach(Touch { at: Station.wheels.center })
  expect stroke.points.size == most_points and stroke.target() == Station.wheels
}
