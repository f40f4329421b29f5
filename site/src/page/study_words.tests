import ../floor/world { World }
import ../study/study { study_four_minutes }
import ../testing/floors { floor_with_spare_wheels, lay }

fn told_after_four_minutes(take world: World, start: Station = :shop) -> List<Text> {
  study = study_four_minutes(edit world)
  trail_in_words(
    world.factory,
    study.tally,
    study.trail(world, start) else panic("it's long enough"),
  )
}

fn floor_with_demand(riders: Int) -> World {
  var world = World()
  world.set_demand(riders)
  world
}

test "a trail to a loop names it, and says what it needs" {
  var world = floor_with_spare_wheels()
  world.set_paused(:wheels, true)
  expect told_after_four_minutes(world) == [
    "The Shop was short of bicycles 96% of the time.",
    "Bicycles was short of wheels 79% of the time.",
    "Spare wheels was short of spokes 66% of the time.",
    "The loop from Spokes to Spare wheels held it back 56% of the time, and needs more cards or a shorter belt.",
  ]
  expect told_after_four_minutes(world, start: :wheels) == ["Wheels is paused."]
}

test "a trail to a bottleneck gives its share of work" {
  expect told_after_four_minutes(floor_with_demand(20)) == [
    "The Shop was short of bicycles 88% of the time.",
    "Bicycles was short of wheels 39% of the time.",
    "Wheels is a bottleneck: it was at work 100% of the time.",
  ]
}

test "a bench that keeps up has only the one sentence" {
  expect told_after_four_minutes(floor_with_demand(5))
    == ["The Shop keeps up: it was seldom or never short, and at work 5% of the time."]
}

test "a trail to a missing belt names the part and the bench" {
  var world = floor_with_demand(20)
  lay(edit world, :spare_wheels, :bicycles)
  expect told_after_four_minutes(world)[2..]
    == ["Spare wheels was short of rims 100% of the time.", "No belt brings rims to Spare wheels."]
}
