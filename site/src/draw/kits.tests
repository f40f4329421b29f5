import ../rules/kit { build }
import ./sketch { top_color }

test "each piece that a kit is given fills one slot of its kind" {
  var kit = Kit(:saddle, 0)
  expect [0, 1, 2].map(slot => is_filled(kit, slot)) == [false, false, false]
  kit.add(build(:screw))
  expect [0, 1, 2].map(slot => is_filled(kit, slot)) == [false, true, false]
  kit.add(build(:pad))
  expect [0, 1, 2].map(slot => is_filled(kit, slot)) == [true, true, false]
}

test "halfway through a pick, the piece is halfway from its bin to its slot" {
  var world = World()
  cranks = Int(Station.cranks)
  while world.factory.benches[cranks].effort != pick_ticks / 2 { world.tick() }
  index = belt_being_picked(world, cranks) else panic("a pick comes before any build")
  expect world.factory.belts[index].part == :cog

  var sketch = Sketch()
  draw_kit(edit sketch, world, :cranks)
  halfway = world.routes[index].spot(1).at.mix(mat_center(:cranks), 0.5)
  expect top_color(sketch, halfway + vec2(0.8, 0)) == palette.of_part(:cog)
}
