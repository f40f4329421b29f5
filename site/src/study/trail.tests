// Each rule at its very edge. A tally here is made by counting a few still pictures of one floor.
import ../rules/factory { Move, busy_floor, play, run_for }

fn tally_of(spells: [(Factory, Int)]) -> Tally {
  var tally = Tally(spells[0].0)
  for (factory, ticks) in spells {
    for _ in 0..ticks { tally.count(factory, none) }
  }

  tally
}

// Benches 0 and 1 are at work on tubes for bench 2, which is short of one. The first belt is
// from 1.
fn two_suppliers() -> Factory {
  var factory = Factory([:tube, :tube, :rim, :wheel])
  for (from, to) in [(1, 2), (0, 2), (2, 3)] { factory.lay_belt(from, to, 40) }
  factory
}

fn stripped(take factory: Factory, belts: [Int]) -> Factory {
  for belt in belts {
    for _ in 0..2 { _ = factory.remove_card(belt) }
  }

  factory
}

// Where the trail from bench 2 ends, and the belt that it takes.
fn verdict(spells: [(Factory, Int)]) -> (Ending, Size?) {
  trail = follow(spells[0].0, tally_of(spells), 2)
  (trail.ending, trail.steps.first()?.belt)
}

test "a bench is asked why from a tenth short, and is a bottleneck from nine tenths at work" {
  (short, unasked) = (two_suppliers(), stripped(two_suppliers(), [2]))
  var working = two_suppliers()
  while not working.can_work(2) { working.tick() }
  expect verdict([(short, 10), (working, 90)]).1 == 0
  expect verdict([(short, 9), (working, 90), (unasked, 1)]) == (:bottleneck, none)
  expect verdict([(short, 9), (working, 89), (unasked, 2)]) == (:keeps_up, none)
}

test "a loop is blamed from a tenth of the shortage, however long the study" {
  (short, unasked) = (two_suppliers(), stripped(two_suppliers(), [2]))
  held = stripped(short, [1])
  expect verdict([(short, 45), (held, 5), (unasked, 50)]) == (:slow_loop, 1)
  expect verdict([(short, 46), (held, 5), (unasked, 50)]) == (:bottleneck, 0)
}

test "a loop is blamed only for longer than its supplier was short or paused" {
  var short = Factory([:rim, :bicycle, :wheel])
  for (from, to) in [(0, 2), (2, 1)] { short.lay_belt(from, to, 40) }
  var paused = copy short
  paused.set_paused(0, true)
  held = stripped(short, [0])
  expect verdict([(short, 20), (paused, 20), (held, 41)]) == (:slow_loop, 0)
  expect verdict([(short, 20), (paused, 20), (held, 40)]) == (:no_belt, 0)
}

test "of two loops, the one that held it back longest is blamed, and then the first laid" {
  (first, second) = (stripped(two_suppliers(), [0]), stripped(two_suppliers(), [1]))
  expect verdict([(first, 50), (second, 51)]) == (:slow_loop, 1)
  expect verdict([(first, 50), (second, 50)]) == (:slow_loop, 0)

  // The longer one isn't blamed if its supplier was paused meanwhile.
  var paused = copy second
  paused.set_paused(0, true)
  expect verdict([(first, 50), (paused, 51)]) == (:slow_loop, 0)
}

test "of two suppliers that were as short, it's the one that worked longest, and then the first" {
  short = two_suppliers()
  expect verdict([(short, 100)]) == (:bottleneck, 0)
  expect verdict([(short, 99), (stripped(short, [0]), 1)]) == (:bottleneck, 1)
}

test "of two parts, it's the one that was lacked longest, and then the first in the recipe" {
  var no_pad = Factory([:pad, :crank, :pedal])
  for (from, to) in [(0, 2), (2, 1)] { no_pad.lay_belt(from, to, 40) }
  var no_screw = copy no_pad
  run_for(edit no_screw, 300)
  for (ticks, part) in [(50, Part.pad), (51, :screw)] {
    expect follow(no_pad, tally_of([(no_pad, 50), (no_screw, ticks)]), 2).steps[0].part == part
  }
}

test "on any floor, a trail from any bench runs upstream through benches that were short" (
  moves: List<Move>,
) {
  set_time_limit(120s)
  var factory = busy_floor()
  for move in moves { _ = play(edit factory, move) }
  var tally = Tally(factory)
  for _ in 0..600 {
    factory.tick()
    tally.count(factory, none)
  }

  for start in 0..factory.benches.size {
    trail = follow(factory, tally, start)
    expect trail.steps.size <= 4
    for step in trail.steps {
      expect tally.times[step.bench].short_of[Int(step.part)] >= 12
    }

    expect (trail.ending == :paused) == factory.benches[trail.end].is_paused
  }
}
