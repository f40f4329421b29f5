// What a study finds on a whole floor. Shares are good to 3 points, and sales a minute to a half.
import ../floor/plan { Station }
import ../floor/world { World }
import ../rules/part { Part }
import ../testing/floors { belt_of, floor_with_spare_wheels, lay }
import ./study { Study, study_four_minutes, watch }
import ./trail { Ending, Trail }

fn shops_trail(study: Study, world: World) -> Trail {
  study.trail(world, :shop) else panic("it's still measuring")
}

// The steps of a trail, where it ends, and why.
fn outline_of(trail: Trail) -> (List<(Station, Part)>, Station, Ending) {
  steps = trail.steps.map(step => (Station.all[step.bench], step.part))
  (steps, Station.all[trail.end], trail.ending)
}

fn is_about(ticks: Int, percent: Int) -> Bool { (ticks - percent * 72).abs() <= 3 * 72 }

fn was_short(study: Study, station: Station, part: Part, percent: Int) -> Bool {
  is_about(study.tally.times[Int(station)].short_of[Int(part)], percent)
}

fn sells(sales_a_minute: F64?, wanted: F64) -> Bool {
  sales_a_minute is some(sales) and (sales - wanted).abs() <= 0.5
}

test "the spare wheel bench is held back by its loop of spokes, and then by its own" {
  var world = floor_with_spare_wheels()
  world.set_paused(:wheels, true)
  var study = study_four_minutes(edit world)
  (spokes, trail) = (belt_of(world, :spokes, :spare_wheels), shops_trail(study, world))
  expect sells(study.figures().sales_a_minute, 4.0)
  expect outline_of(trail)
    == (
      [(:shop, :bicycle), (:bicycles, :wheel), (:spare_wheels, :spoke)],
      :spare_wheels,
      :slow_loop,
    )
  expect was_short(study, :shop, :bicycle, 96) and was_short(study, :bicycles, :wheel, 79)
  expect was_short(study, :spare_wheels, :spoke, 66)
  expect trail.steps.last()?.belt == spokes and is_about(study.tally.held_back[spokes], 56)
  expect study.tally.times[Int(Station.wheels)].paused == 7200

  for _ in 0..4 {
    world.add_card(spokes)
    study.notice_change(world)
  }

  expect study.tally.ticks() == 0 and sells(study.earlier?.sales_a_minute, 4.0)
  watch(edit study, edit world, 4 * 3600)
  expect sells(study.figures().sales_a_minute, 8.0) and sells(study.earlier?.sales_a_minute, 4.0)
  later = shops_trail(study, world)
  expect later.ending == :slow_loop
    and later.steps.last()?.belt == belt_of(world, :spare_wheels, :bicycles)
}

test "in a rush, the wheel bench is the bottleneck" {
  var world = World()
  world.set_demand(20)
  study = study_four_minutes(edit world)
  expect sells(study.figures().sales_a_minute, 11.0)
  expect outline_of(shops_trail(study, world))
    == ([(:shop, :bicycle), (:bicycles, :wheel)], :wheels, :bottleneck)
  expect was_short(study, :shop, :bicycle, 88) and was_short(study, :bicycles, :wheel, 39)
  expect is_about(study.tally.times[Int(Station.wheels)].working, 100)
}

test "with few riders, the shop keeps up" {
  var world = World()
  world.set_demand(5)
  study = study_four_minutes(edit world)
  shop = study.tally.times[Int(Station.shop)]
  expect outline_of(shops_trail(study, world)) == ([], :shop, :keeps_up)
  expect is_about(shop.working, 5) and is_about(shop.unasked, 95)
  expect study.tally.times[Int(Station.spare_screws)].unasked == 7200
}

test "a stopped line's trail ends at the paused bench" {
  var world = World()
  world.set_paused(:screws, true)
  study = study_four_minutes(edit world)
  (steps, end, ending) = outline_of(shops_trail(study, world))
  expect steps == [(:shop, :bicycle), (:bicycles, :crank), (:cranks, :pedal), (:pedals, :screw)]
  expect end == :screws and ending == :paused
  for (station, part) in steps { expect was_short(study, station, part, 100) }
  expect study.figures().sales_a_minute == 0.0 and study.figures().wait is none
}

test "a spare bench with no supplies ends the trail for want of a belt" {
  var world = World()
  world.set_demand(20)
  lay(edit world, :spare_wheels, :bicycles)
  study = study_four_minutes(edit world)
  expect outline_of(shops_trail(study, world))
    == ([(:shop, :bicycle), (:bicycles, :wheel), (:spare_wheels, :rim)], :spare_wheels, :no_belt)
  expect was_short(study, :spare_wheels, :rim, 100)
}
