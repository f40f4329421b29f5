import shading { vec2 }
import ../floor/plan { station_at }
import ../floor/touch { belt_thing, thing_at }
import ../rules/chain { trace }
import ../rules/story { asked }
import ../study/study { Study, watch }
import ./sketch { is_finite, shows_part }

type Change = wait(u8) | pause(Station) | strip_cards(u8) | take_up(u8) | lay(u8, List<(u8, u8)>)

fn apply(edit world: World, change: Change) {
  belts = world.factory.belts.size
  match change {
    :wait(ticks) => for _ in 0..Int(ticks) * 3 { world.tick() }
    :pause(station) => world.set_paused(station, true)
    :strip_cards(n) if belts > 0 => for _ in 0..3 { _ = world.remove_card(Int(n) % belts) }
    :take_up(n) if belts > 0 => _ = world.remove_belt(Int(n) % belts)
    :lay(n, path) => {
      pairs = Station.all
        .flat_map(from => Station.all.map(to => (from, to)))
        .filter(((from, to)) => world.factory.can_supply(Int(from), Int(to)))
      (from, to) = pairs[Int(n) % pairs.size]
      world.lay_belt(from, to, path.map(((x, y)) => vec2(F32(x), F32(y))))
    }
    else => {}
  }
}

test "any floor can be sketched with any chain lit, and each belt keeps its own route" (
  changes: List<Change>,
  touched: Station,
) {
  set_time_limit(120s)
  var world = World()
  world.run_for(20)
  for change in changes { apply(edit world, change) }
  traced = trace(world.factory, Int(touched))
  for presses in 0..=traced.links.size {
    spotlight = Spotlight { story: asked(traced, presses), age: 2 }
    expect is_finite(sketch_of(world, Highlights { spotlight, chosen: Thing.bench(touched) }))
  }

  for i, belt in world.factory.belts {
    expect belt.length == world.routes[i].ticks()
    expect Station.all[belt.from].covers(world.routes[i].spot(0).at, margin: 2.5)
  }
}

test "any floor can be sketched with any trail lit" (changes: List<Change>, touched: Station) {
  set_time_limit(120s)
  var world = World()
  for change in changes { apply(edit world, change) }
  var study = Study(world)
  watch(edit study, edit world, 1800)
  trail = study.trail(world, touched) else panic("it's long enough")
  expect is_finite(sketch_of(world, Highlights { spotlight: Spotlight {}, chosen: none, trail }))
}

type Drags = List<(u8, List<(u8, u8)>)> where 1 <= it.size <= 6

test "wherever the picture shows a belt's track, a touch opens that belt" (drags: Drags) {
  set_time_limit(240s)
  var world = World()
  for (pair, path) in drags { apply(edit world, :lay(pair, path[..min(path.size, 3)])) }
  whole = sketch_of(world, Highlights { spotlight: Spotlight {}, chosen: none })
  var touches = 0
  for i, route in world.routes {
    var own = Sketch()
    draw_belt(edit own, world.factory.belts[i], route, world.ticks)

    // These go from end to end, and from one edge of the track to the other.
    for step in 0..=12 {
      spot = route.spot(F32(step) / 12)
      at = spot.at + spot.heading.perpendicular() * (F32((step + i) % 5 - 2) * 0.9)
      if station_at(at) is not none or not shows_part(whole, own, at) { continue }
      expect thing_at(world, at) == belt_thing(route.from, route.to)
      touches += 1
    }
  }

  expect touches >= 100
}
