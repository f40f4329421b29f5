// The trail from a bench to whatever has been slowing it, by README.md's five rules of thumb.
must only panic explicitly

import ../rules/factory { Factory }
import ../rules/part { Part, recipe }
import ./tally { Tally, Times }

// A bench, the part that it was short of longest, and the belt that the trail takes for that part.
pub data Step { bench: Size, part: Part, belt: Size? }

// The first three are about the bench where the trail ends, and the others about its last step.
pub type Ending = paused | bottleneck | keeps_up | no_belt | slow_loop

// `end` is the last bench that the trail reaches.
pub data Trail { steps: List<Step>, end: Size, ending: Ending }

pub fn follow(factory: Factory, tally: Tally, bench: Size) -> Trail {
  require bench < factory.benches.size and tally.is_for(factory) and tally.ticks() > 0

  if ending_at(factory, tally, bench) is some(ending) {
    return Trail { steps: [], end: bench, ending }
  }

  part = scarcest_part(tally.times[bench], factory.benches[bench].product())
  if slowest_loop(factory, tally, bench, part) is some(belt) {
    return Trail { steps: [Step { bench, part, belt }], end: bench, ending: :slow_loop }
  }

  belt = slowest_supply(factory, tally, bench, part)
    else return Trail { steps: [Step { bench, part, belt: none }], end: bench, ending: :no_belt }
  rest = follow(factory, tally, factory.belts[belt].from)
  Trail { ..rest, steps: [Step { bench, part, belt }] + rest.steps }
}

// It's none if the bench was short for long enough to ask why.
fn ending_at(factory: Factory, tally: Tally, bench: Size) -> Ending? {
  if factory.benches[bench].is_paused { return Ending.paused }
  times = tally.times[bench]
  if times.short * 10 >= tally.ticks() { return none }
  if times.working * 10 >= tally.ticks() * 9 { Ending.bottleneck } else { Ending.keeps_up }
}

fn scarcest_part(times: Times, product: Part) -> Part {
  recipe(product).max_by(part => times.short_of[Int(part)])
    else panic("a bench that needs no parts is never short")
}

// The belts that bring a part to a bench, in the order that they were laid.
fn belts_bringing(factory: Factory, bench: Size, part: Part) -> List<Size> {
  var found = List<Size>()
  for i, belt in factory.belts {
    if belt.to == bench and belt.part == part { found.push(i) }
  }

  found
}

// Of the loops that held a bench back for long enough to be blamed, the one that did so longest.
fn slowest_loop(factory: Factory, tally: Tally, bench: Size, part: Part) -> Size? {
  shortage = tally.times[bench].short_of[Int(part)]
  blamed = belts_bringing(factory, bench, part).filter(belt => {
    (held, supplier) = (tally.held_back[belt], tally.times[factory.belts[belt].from])
    held * 10 >= shortage and held > supplier.short + supplier.paused
  })

  blamed.max_by(belt => tally.held_back[belt])
}

// The belt from the supplier that was short longest, and then worked longest.
fn slowest_supply(factory: Factory, tally: Tally, bench: Size, part: Part) -> Size? {
  belts_bringing(factory, bench, part).max_by(belt => {
    supplier = tally.times[factory.belts[belt].from]
    (supplier.short, supplier.working)
  })
}
