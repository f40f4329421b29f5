// A belt that the user is still drawing.
import shading { Vec2, vec2 }
import ../rules/factory { Factory, can_join }
import ./plan { Station, floor_depth, world_size }
import ./touch { Touch }

const most_points = 600
const wall_gap: F32 = 2.5

// `end` is where the pointer is now.
pub type Stroke { pub readonly from: Station, pub readonly points: List<Vec2>, end: Touch }
  where points.size >= 2

// A belt for a world to lay.
pub data Drawn { from: Station, to: Station, path: List<Vec2> }

pub type Mistake = ends_nowhere | no_use(Station)

pub fn Stroke.new(from: Station, at: Vec2) -> Stroke {
  Stroke { from, points: [at, at], end: Touch { at } }
}

// The last point follows the pointer, and is left behind once it's a step from the one before.
pub fn Stroke.reach(edit self, touch: Touch) {
  @end = touch
  at = touch.at.max(vec2(wall_gap, wall_gap)).min(vec2(world_size.x, floor_depth) - wall_gap)
  last = @points.size - 1
  if @points.size < most_points and (@points[last] - @points[last - 1]).length() >= 1 {
    @points.push(at)
  } else {
    @points[last] = at
  }
}

// A belt can be drawn from either end, and runs toward the bench that can use the part.
pub fn Stroke.can_end_at(self, factory: Factory, to: Station) -> Bool {
  factory.can_supply(Int(@from), Int(to)) or factory.can_supply(Int(to), Int(@from))
}

pub fn Stroke.target(self) -> Station? { @end.bench() }

pub fn Stroke.finish(self, factory: Factory) -> Drawn {
  // A stroke is refused only if no belt fits between its ends, and a world can lay any other.
  claim succeeds
    == (@target() is some(end)
      and (can_join(factory, Int(@from), Int(end)) or can_join(factory, Int(end), Int(@from))))
  claim if succeeds { can_join(factory, Int(result.from), Int(result.to)) }

  // The path runs from the supplier to the customer.
  claim if succeeds {
    if result.from == @from {
      result.to == @target() and identical(result.path, @points)
    } else {
      result.from == @target() and result.to == @from and identical(result.path, @points.reversed())
    }
  }

  to = @target() else fail Mistake.ends_nowhere
  if not @can_end_at(factory, to) { fail Mistake.no_use(to) }
  if factory.can_supply(Int(@from), Int(to)) { return Drawn { from: @from, to, path: @points } }
  Drawn { from: to, to: @from, path: @points.reversed() }
}
