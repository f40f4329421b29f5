// The belts that the "+" buttons lay leave each other to be seen.
import ../floor/plan { first_belts }
import ../floor/touch { belt_thing, thing_at }
import ../rules/belt { most_cards }
import ../testing/floors { floor_with_every_belt, usual_route }

test "the spare screws' belt to the saddles doesn't run along the first one" {
  (spare, first) = (usual_route(:spare_screws, :saddles), usual_route(:screws, :saddles))
  expect first.points.count(point => spare.is_on_track(point)) <= 4
}

test "the spare screws for the handlebars don't wait on top of the tubes" {
  (screws, tubes) = (usual_route(:spare_screws, :handlebars), usual_route(:tubes, :handlebars))
  expect do_bins_miss(screws.spot(1).at, tubes.spot(1).at)
}

fn do_bins_miss(a: Vec2, b: Vec2) -> Bool {
  offset = (a - b).abs()
  offset.x >= bin_half.x * 2 or offset.y >= bin_half.y * 2
}

test "any two belts keep clear of each other, or else cross and soon part" {
  routes = floor_with_every_belt().routes
  expect routes.size == 26
  for i, upper in routes {
    for lower in routes[..i] {
      gaps = upper.points.map(point => lower.rough_distance_to(point))
      shared = F32(gaps.count(gap => gap < track_inner_width)) / F32(gaps.size) * upper.length()
      does_cross = gaps.any(gap => gap < track_inner_width / 2)
      expect if does_cross { shared <= track_inner_width * 4 } else { shared == 0 }
    }
  }
}

test "on a full floor no waiting bin covers another belt's, even if a spare belt has every card" {
  var world = floor_with_every_belt()
  fullest = each(first_belts().size..world.routes.size)
  for _ in 0..most_cards { world.add_card(fullest) }
  world.set_paused(:shop, true)
  world.run_for(240)
  var places = List<Vec2>()
  for i, belt in world.factory.belts {
    expect belt.bins.size == belt.issued
    own = belt.bins.map(bin => bin_place(belt, world.routes[i], bin.to_go))
    expect own.all(at => places.all(other => do_bins_miss(at, other)))
    places.extend(own)
  }
}

test "a touch on the middle of any belt opens it, so a beacon or a trail's sign can be followed" {
  world = floor_with_every_belt()
  for route in world.routes {
    expect thing_at(world, route.spot(0.5).at) == belt_thing(route.from, route.to)
  }
}
