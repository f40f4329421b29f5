// The belts that the "+" buttons lay leave each other to be seen.
import ../floor/plan { Station, usual_path }

fn usual_route(from: Station, to: Station) -> Route {
  Route.between(from, to, usual_path(from, to))
}

test "the spare screws' belt to the saddles doesn't run along the first one" {
  (spare, first) = (usual_route(:spare_screws, :saddles), usual_route(:screws, :saddles))
  expect first.points.count(point => spare.covers(point)) <= 4
}

test "the spare screws for the handlebars don't wait on top of the tubes" {
  (screws, tubes) = (usual_route(:spare_screws, :handlebars), usual_route(:tubes, :handlebars))
  expect do_bins_miss(screws.spot(1).at, tubes.spot(1).at)
}

fn do_bins_miss(a: Vec2, b: Vec2) -> Bool {
  offset = (a - b).abs()
  offset.x >= bin_half.x * 2 or offset.y >= bin_half.y * 2
}
