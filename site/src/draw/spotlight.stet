// Lights up the chain of shortages behind the bench that was touched.
import shading { Rgb, Vec2, fract, saturate, sin, white }
import ../floor/plan { Station }
import ../floor/route { Route }
import ../floor/world { World }
import ../rules/chain { Chain, Link, Want }
import ../rules/story { Story }
import ./belts { track_inner_width, bin_place, card_place }
import ./kits { draw_wanted_piece }
import ./palette
import ./sketch { Sketch }

const seconds_per_link: F32 = 0.12

// `age` is the seconds since the touch, and `shade` is how far the rest of the floor is dimmed.
pub data Spotlight { story: Story? = none, age: F32 = 0, shade: F32 = 0 }

// The light runs along the chain one link at a time, and this is how much has reached a link.
fn Spotlight.reach(self, link: Int) -> F32 { saturate(@age / seconds_per_link - F32(link)) }

pub fn Spotlight.has_links(self) -> Bool { @story is some(shown) and not shown.links().is_empty() }

pub fn Spotlight.dimness_of_bench(self, bench: Size) -> F32 {
  shown = @story else return @shade
  is_lit = shown.chain()?.end == bench or shown.links().any(link => link.bench == bench)
  if is_lit { 0 } else { @shade }
}

pub fn Spotlight.dimness_of_belt(self, belt: Size) -> F32 {
  shown = @story else return @shade
  if shown.links().any(link => link.belt == belt) { 0 } else { @shade }
}

fn color_of(want: Want) -> Rgb {
  if want == :card { palette.unasked } else { palette.short }
}

// The part of the light that lies on the floor, under the belts and benches.
pub fn draw_chain_glow(edit sketch: Sketch, world: World, spotlight: Spotlight) {
  shown = spotlight.story else return
  for i, link in shown.links() {
    sketch.opacity = spotlight.reach(i)
    draw_halo(edit sketch, Station.all[link.bench], color_of(link.want))
    if link.belt is some(belt) {
      draw_belt_glow(edit sketch, world.routes[belt], color_of(link.want))
    }
  }

  sketch.opacity = 1
}

pub fn draw_halo(edit sketch: Sketch, station: Station, color: Rgb) {
  sketch.box(station.center, station.half + 1.2, 2.4, color, blur: 3, alpha: 0.45)
  sketch.box(station.center, station.half + 1, 2, color)
}

pub fn draw_belt_glow(edit sketch: Sketch, route: Route, color: Rgb) {
  for point in route.points { sketch.glow(point, 5.5, color * 0.16) }
  sketch.polyline(route.track(), track_inner_width + 1.7, color)
}

// The part that lies over everything: beads that run toward the cause, and a beacon there.
pub fn draw_chain_marks(edit sketch: Sketch, world: World, spotlight: Spotlight) {
  shown = spotlight.story else return
  for i, link in shown.links() {
    sketch.opacity = spotlight.reach(i)
    draw_beads(edit sketch, world, link, spotlight.age)
    if link.want is :piece(part) {
      flash = palette.stopped.mix(white, 0.2 + 0.2 * sin(spotlight.age * 6))
      draw_wanted_piece(edit sketch, world, Station.all[link.bench], part, flash)
    }
  }

  if shown is :whole(chain) and not chain.links.is_empty() {
    sketch.opacity = spotlight.reach(chain.links.size)
    draw_beacon(edit sketch, world, chain, spotlight.age)
  }

  sketch.opacity = 1
}

fn draw_beads(edit sketch: Sketch, world: World, link: Link, age: F32) {
  route = world.routes[link.belt else return]
  count = max(route.points.size / 4, 1)
  for i in 0..count {
    share = (F32(i) + fract(age * 2.5)) / F32(count)
    at = route.spot(if link.want == :card { share } else { 1 - share }).at
    sketch.glow(at, 2.4, color_of(link.want) * 0.5)
    sketch.disc(at, 0.42, color_of(link.want).mix(white, 0.6))
  }
}

fn draw_beacon(edit sketch: Sketch, world: World, chain: Chain, age: F32) {
  (center, half) = place_of_cause(world, chain)
  corner = min(half.y, 3.2)
  sketch.box(center, half, corner, palette.stopped, outline: 0.7)
  for wave in [fract(age * 0.7), fract(age * 0.7 + 0.5)] {
    spread = wave * 4.5
    sketch.box(
      center,
      half + spread,
      corner + spread,
      palette.stopped,
      outline: 0.4,
      alpha: (1 - wave) * (1 - wave),
    )
  }
}

// The middle and the half size of whatever the chain ends at.
fn place_of_cause(world: World, chain: Chain) -> (Vec2, Vec2) {
  station = Station.all[chain.end]
  at_bench = (station.center, station.half + 1.5)
  index = chain.links.last()?.belt else return at_bench
  (belt, route, small) = (world.factory.belts[index], world.routes[index], Vec2.zero() + 3.2)
  match chain.cause {
    :paused | :busy | :no_riders | :no_belt => at_bench
    :no_cards => (route.spot(0.5).at, small)
    :bin_on_its_way => (bin_place(belt, route, belt.bins[0].to_go), small)
    :card_on_its_way => (card_place(belt, route, belt.returning[0]), small)
  }
}
