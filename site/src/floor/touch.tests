import shading { vec2 }
import ../testing/floors { on_bare_floor, on_cog_belt }

pub fn thing_at(world: World, at: Vec2) -> Thing? { Touch { at }.thing(world) }

pub fn belt_thing(from: Station, to: Station) -> Thing { :belt(Ends { from, to }) }

test "a touch finds a bench, the nearest belt or nothing, even after a belt is taken up" {
  var world = World()
  expect thing_at(world, vec2(13, 12)) == Thing.bench(:spokes)
  expect thing_at(world, vec2(40, 10)) == belt_thing(:spokes, :wheels)
  expect thing_at(world, vec2(120, 30)) is none
  _ = world.remove_belt(0)
  expect thing_at(world, vec2(40, 10)) is none
  expect thing_at(world, vec2(70, 105)) == belt_thing(:cogs, :cranks)
}

test "a name or a bar hides the bench, the belt or the floor that's under it" {
  touch = Touch { at: each(Station.rims.center, on_cog_belt, on_bare_floor), plate: :tires }
  expect touch.bench() == Station.tires and touch.thing(World()) == Thing.bench(:tires)
}
