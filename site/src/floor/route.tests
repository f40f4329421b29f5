import random
import shading { vec2 }
import ../rules/part { recipe }
import ./plan { first_belts, floor_depth, world_size }
import ./stroke { Stroke }
import ./touch { Touch }

fn is_near(a: Vec2, b: Vec2) -> Bool { (a - b).length() < 0.15 }

test "a straight route runs from just outside one bench to just outside the other" {
  route = Route.between(:pedals, :cranks, [vec2(85, 91), vec2(118, 91)])
  expect is_near(route.spot(0).at, vec2(94.9, 91)) and is_near(route.spot(1).at, vec2(108.1, 91))
  expect is_near(route.spot(0.25).at, vec2(98.2, 91))
    and is_near(route.spot(0.25).heading, vec2(1, 0))
  expect 87 <= route.ticks() <= 89
}

test "a detour is followed, and takes longer" {
  route = Route.between(:pedals, :cranks, [vec2(85, 60), vec2(118, 60)])
  expect route.rough_distance_to(vec2(101, 60)) < 1 and route.ticks() > 400
}

test "no belt of the plan passes under a bench" {
  for belt in first_belts() {
    route = Route.between(belt.from, belt.to, belt.path)
    expect Station.all.all(
      station => not route.points.any(point => station.covers(point, margin: 1.5))
    )
  }
}

test "any scribble makes a route between the two benches" (
  from: Station,
  to: Station,
  scribble: List<(u8, u8)>,
) {
  route = Route.between(from, to, scribble.map(((x, y)) => vec2(F32(x), F32(y))))
  expect from.covers(route.spot(0).at, margin: 2.5) and to.covers(route.spot(1).at, margin: 2.5)
  expect route.points.all(point => point.is_finite())
}

test "a belt that's drawn through another bench goes round it" {
  route = Route.between(:rims, :spare_wheels, [])
  expect not route.points.any(point => Station.wheels.covers(point, margin: 1))
}

test "a belt that goes round the rims isn't pushed under the tires" {
  route = Route.between(:tubes, :frames, [vec2(71, 25)])
  expect not route.points.any(point => Station.tires.covers(point))
}

test "a straight drag from the spokes to the wheels doesn't run under the tires" {
  route = Route.between(:spokes, :wheels, [vec2(11.5, 15.6), vec2(84.3, 33.9)])
  expect not route.points.any(point => Station.tires.covers(point))
}

test "no belt runs under a bench or leaves the floor, whichever way it's dragged" (seed: Int) {
  set_time_limit(120s)
  var rng = random.new(seed)
  for from in Station.all {
    for to in Station.all.filter(it => recipe(it.product).has(from.product)) {
      var stroke = Stroke(from, from.center)
      for _ in 0..rng.below(5) {
        stroke.reach(Touch { at: vec2(F32(rng.below(176)), F32(rng.below(110))) })
      }

      for point in Route.between(from, to, stroke.points).points {
        expect not Station.all.any(station => station.covers(point, margin: 1))
        expect 0 < point.x < world_size.x and 0 < point.y < floor_depth + 1
      }
    }
  }
}
