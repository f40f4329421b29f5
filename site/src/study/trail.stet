// The trail from a bench to whatever has been slowing it, by README.md's five rules of thumb.
must only panic explicitly

import ../rules/belt { Belt }
import ../rules/factory { Factory }
import ../rules/kit { turn_of }
import ../rules/part { Part, recipe }
import ./tally { Tally, Times }

// A bench, the part that it was short of longest, and the belt that the trail takes for that part.
pub data Step { bench: Size, part: Part, belt: Size? }

// The first three are about the bench where the trail ends, and the others about its last step.
pub type Ending = paused | bottleneck | keeps_up | no_belt | slow_loop

// `end` is the last bench that the trail reaches.
pub data Trail { steps: List<Step>, end: Size, ending: Ending }

pub fn follow(factory: Factory, tally: Tally, bench: Size) -> Trail {
  proved require is_studied(factory, tally, bench) and tally.ticks() > 0
  claim terminates
  claim (result.steps.first()?.bench else result.end) == bench
  claim every step in result.steps { is_true_step(factory, tally, step) }
  claim every i in 1..result.steps.size {
    leads_to(factory, tally, result.steps[i - 1], result.steps[i].bench)
  }

  claim is_true_ending(factory, tally, result)

  // It never says that a bench was short of a part when it wasn't, or blames a loop that never held
  // anything back.
  claim every step in result.steps { shortage(tally, step) > 0 }
  claim if result.ending == :slow_loop {
    result.steps.last()?.belt is some(i) and tally.held_back[i] > 0
  }

  decreases Int(factory.benches[bench].kit.product)

  if ending_at(factory, tally, bench) is some(ending) {
    return Trail { steps: [], end: bench, ending }
  }

  part = scarcest_part(tally.times[bench], factory.benches[bench].product())
  if slowest_loop(factory, tally, bench, part) is some(belt) {
    return Trail { steps: [Step { bench, part, belt }], end: bench, ending: :slow_loop }
  }

  belt = slowest_supply(factory, tally, bench, part)
    else return Trail { steps: [Step { bench, part, belt: none }], end: bench, ending: :no_belt }
  rest = follow(factory, tally, factory.belts[belt].from)
  Trail { ..rest, steps: [Step { bench, part, belt }] + rest.steps }
}

spec fn is_studied(factory: Factory, tally: Tally, bench: Size) -> Bool {
  bench < factory.benches.size and tally.is_for(factory)
}

// It's none if the bench was short for long enough to ask why.
fn ending_at(factory: Factory, tally: Tally, bench: Size) -> Ending? {
  proved require is_studied(factory, tally, bench)

  if factory.benches[bench].is_paused { return Ending.paused }
  times = tally.times[bench]
  if times.short * 10 >= tally.ticks() { return none }
  if times.working * 10 >= tally.ticks() * 9 { Ending.bottleneck } else { Ending.keeps_up }
}

fn scarcest_part(times: Times, product: Part) -> Part {
  proved require times.short == times.short_of.sum() > 0
  proved require every part: Part { times.short_of[Int(part)] == 0 or recipe(product).has(part) }
  claim is_scarcest(result, times, product) and times.short_of[Int(result)] > 0

  recipe(product).max_by(part => times.short_of[Int(part)]) else never
}

// The belts that bring a part to a bench, in the order that they were laid.
fn belts_bringing(factory: Factory, bench: Size, part: Part) -> List<Size> {
  claim every i in result {
    i < factory.belts.size and brings(factory.belts[i], bench, part)
  }

  claim every i, belt in factory.belts {
    if brings(belt, bench, part) { result.has(i) }
  }

  claim every later, i in result {
    every earlier in 0..later { result[earlier] < i }
  }

  var found = List<Size>()
  for i, belt in factory.belts {
    if belt.to == bench and belt.part == part { found.push(i) }
  }

  found
}

// Of the loops that held a bench back for long enough to be blamed, the one that did so longest.
fn slowest_loop(factory: Factory, tally: Tally, bench: Size, part: Part) -> Size? {
  proved require is_studied(factory, tally, bench)
  spec step = Step { bench, part, belt: result }
  claim if result is none {
    blames_no_loop(factory, tally, step)
  } else {
    blames_right_loop(factory, tally, step)
  }

  short = tally.times[bench].short_of[Int(part)]
  blamed = belts_bringing(factory, bench, part).filter(belt => {
    (held, supplier) = (tally.held_back[belt], tally.times[factory.belts[belt].from])
    held * 10 >= short and held > supplier.short + supplier.paused
  })

  blamed.max_by(belt => tally.held_back[belt])
}

// The belt from the supplier that was short longest, and then worked longest.
fn slowest_supply(factory: Factory, tally: Tally, bench: Size, part: Part) -> Size? {
  proved require is_studied(factory, tally, bench)
  claim if result is none {
    every belt in factory.belts { not brings(belt, bench, part) }
  } else {
    takes_right_supplier(factory, tally, Step { bench, part, belt: result })
  }

  belts_bringing(factory, bench, part).max_by(belt => {
    supplier = tally.times[factory.belts[belt].from]
    (supplier.short, supplier.working)
  })
}

// ## What a trail promises

// Neither of the first two rules fits the bench, and the third picks this part.
spec fn is_true_step(factory: Factory, tally: Tally, step: Step) -> Bool {
  step.bench < factory.benches.size
    and not factory.benches[step.bench].is_paused
    and 10 * tally.times[step.bench].short >= tally.readings.size
    and is_scarcest(step.part, tally.times[step.bench], factory.benches[step.bench].kit.product)
}

spec fn is_scarcest(part: Part, times: Times, product: Part) -> Bool {
  recipe(product).has(part) and every other: Part {
    (own, rival) = (times.short_of[Int(part)], times.short_of[Int(other)])
    own > rival or own == rival and turn_of(part, product) <= turn_of(other, product)
  }
}

spec fn shortage(tally: Tally, step: Step) -> Int {
  tally.times[step.bench].short_of[Int(step.part)]
}

spec fn brings(belt: Belt, bench: Size, part: Part) -> Bool {
  belt.to == bench and belt.part == part
}

// The fourth rule's test of one loop.
spec fn is_blamed(factory: Factory, tally: Tally, step: Step, i: Size) -> Bool {
  supplier = tally.times[factory.belts[i].from]
  brings(factory.belts[i], step.bench, step.part)
    and 10 * tally.held_back[i] >= shortage(tally, step)
    and tally.held_back[i] > supplier.short + supplier.paused
}

spec fn blames_no_loop(factory: Factory, tally: Tally, step: Step) -> Bool {
  every i in 0..factory.belts.size { not is_blamed(factory, tally, step, i) }
}

// In these two, a tie goes to the belt that was laid first.
spec fn blames_right_loop(factory: Factory, tally: Tally, step: Step) -> Bool {
  own = step.belt else return false
  own < factory.belts.size
    and is_blamed(factory, tally, step, own)
    and every rival in 0..factory.belts.size {
      if is_blamed(factory, tally, step, rival) {
        (tally.held_back[own], rival) >= (tally.held_back[rival], own)
      }
    }
}

spec fn takes_right_supplier(factory: Factory, tally: Tally, step: Step) -> Bool {
  own = step.belt else return false
  own < factory.belts.size
    and brings(factory.belts[own], step.bench, step.part)
    and every rival, belt in factory.belts {
      (taken, other) = (tally.times[factory.belts[own].from], tally.times[belt.from])
      if brings(belt, step.bench, step.part) {
        (taken.short, taken.working, rival) >= (other.short, other.working, own)
      }
    }
}

// The fourth rule doesn't fit, and the fifth goes on to `next`.
spec fn leads_to(factory: Factory, tally: Tally, step: Step, next: Size) -> Bool {
  own = step.belt else return false
  blames_no_loop(factory, tally, step)
    and takes_right_supplier(factory, tally, step)
    and factory.belts[own].from == next
}

spec fn is_true_ending(factory: Factory, tally: Tally, trail: Trail) -> Bool {
  if trail.end >= factory.benches.size { return false }
  (times, ticks, last) = (tally.times[trail.end], tally.readings.size, trail.steps.last())
  is_reached = if last is some(step) { leads_to(factory, tally, step, trail.end) }
  is_paused = factory.benches[trail.end].is_paused
  is_supplied = is_reached and not is_paused and 10 * times.short < ticks
  match trail.ending {
    :paused => is_reached and is_paused
    :bottleneck => is_supplied and 10 * times.working >= 9 * ticks
    :keeps_up => is_supplied and 10 * times.working < 9 * ticks
    :no_belt => last is some(step)
      and step.bench == trail.end
      and step.belt is none
      and every belt in factory.belts { not brings(belt, step.bench, step.part) }
    :slow_loop =>
      last is some(step) and step.bench == trail.end and blames_right_loop(factory, tally, step)
  }
}
