// Whether every shape has a place and a size, since one NaN can blot the picture.
pub fn is_finite(sketch: Sketch) -> Bool {
  sketch.shapes.all(
    shape => shape.center.is_finite() and shape.axis.is_finite() and shape.half.is_finite()
  )
}

test "a line of no length is a disc" {
  var sketch = Sketch()
  sketch.line(vec2(5, 5), vec2(5, 5), 2, black)
  expect is_finite(sketch)
  expect sketch.shapes[0].coverage(vec2(5.6, 5.6), 0.1) == 1
  expect sketch.shapes[0].coverage(vec2(5.9, 5.9), 0.1) == 0
}

// The color of the topmost shape that covers a point, as the shader would find it.
pub fn top_color(sketch: Sketch, at: Vec2) -> Rgb? {
  sketch.shapes
    .last_where(shape => shape.color.a == 1 and shape.coverage(at, 0.01) == 1)?.color
    .rgb()
}

// Whether a point of the whole picture shows one of the shapes of this part of it, other than a
// speck or a thin line.
pub fn shows_part(whole: Sketch, part: Sketch, at: Vec2) -> Bool {
  whole.shapes.last_where(shape => shape.color.a == 1 and shape.coverage(at, 0.001) > 0)
      is some(top)
    and top.coverage(at, 0.001) == 1
    and top.half.y > 1
    and part.shapes.has(top)
}
