// Lights a study's trail. Its benches needn't be waiting now, so it has none of a chain's colors or
// motion, and dims nothing: it's a dashed line that ends at a sign.
import shading { Vec2, vec2 }
import ../floor/plan { Station }
import ../floor/route { Route }
import ../floor/world { World }
import ../study/trail { Trail }
import ./belts { track_inner_width }
import ./palette
import ./sketch { Sketch }

const dash_spacing: F32 = 3.4
const dash_half = vec2(1, 0.6)

// How far the dashes are from the edge of a bench or a belt.
const dash_gap: F32 = 1.5

// The part that lies on the floor, under the belts and benches.
pub fn draw_trail(edit sketch: Sketch, world: World, trail: Trail) {
  for step in trail.steps {
    if step.bench != trail.end { draw_dashes_round(edit sketch, Station.all[step.bench]) }
    if step.belt is some(belt) { draw_dashes_along(edit sketch, world.routes[belt]) }
  }

  draw_dashes_round(edit sketch, Station.all[trail.end])
}

fn draw_dashes_round(edit sketch: Sketch, station: Station) {
  reach = station.half + dash_gap
  corners =
    [vec2(-1, -1), vec2(1, -1), vec2(1, 1), vec2(-1, 1)].map(side => station.center + side * reach)
  for i, from in corners {
    to = corners[(i + 1) % 4]
    for share in places_for_dashes((to - from).length()) {
      draw_dash(edit sketch, from.mix(to, share), (to - from).normalize_or_zero())
    }
  }
}

fn draw_dashes_along(edit sketch: Sketch, route: Route) {
  for share in places_for_dashes(route.length()) {
    spot = route.spot(share)
    aside = spot.heading.perpendicular() * (track_inner_width / 2 + dash_gap)
    for at in [spot.at + aside, spot.at - aside] { draw_dash(edit sketch, at, spot.heading) }
  }
}

// Each is a share of the way along a line of this length.
fn places_for_dashes(length: F32) -> List<F32> {
  count = (length / dash_spacing).round().to_int_clamped(1, 100_000)
  List.filled_by(count, i => (F32(i) + 0.5) / F32(count))
}

fn draw_dash(edit sketch: Sketch, at: Vec2, heading: Vec2) {
  sketch.glow(at, 4, palette.trail * 0.12)
  sketch.box(at, dash_half, 0.3, palette.trail, axis: heading)
}

// A diamond with an exclamation mark lies over the loop or the bench where the trail ends.
pub fn draw_trail_end(edit sketch: Sketch, world: World, trail: Trail) {
  station = Station.all[trail.end]
  at = if trail.ending == :slow_loop and trail.steps.last()?.belt is some(belt) {
    world.routes[belt].spot(0.5).at
  } else {
    station.center - station.half
  }

  diagonal = vec2(1, 1).normalize_or_zero()
  sketch.box(at, vec2(2.9, 2.9), 0.8, palette.night, axis: diagonal)
  sketch.box(at, vec2(2.4, 2.4), 0.5, palette.trail, axis: diagonal)
  sketch.line(at - vec2(0, 1.5), at + vec2(0, 0.1), 0.8, palette.night)
  sketch.disc(at + vec2(0, 1.45), 0.45, palette.night)
}
