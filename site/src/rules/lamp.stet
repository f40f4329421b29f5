// What a bench's lamp shows, and whether a loop is holding its customer back.
must only panic explicitly

import ./belt { Belt }
import ./chain { Want, want_of }
import ./factory { Factory, holds_card, is_ready }
import ./part { Part }

// A bench is `unasked` if it has no card, and a shop is if it has no rider.
pub type Lamp = working | short(Part) | unasked | paused

pub fn lamp_of(factory: Factory, bench: Size) -> Lamp {
  require bench < factory.benches.size
  claim result == true_lamp(factory, bench)

  // A shortage goes to the part that a chain would name.
  claim every part: Part {
    (result == :short(part)) == (want_of(factory, bench) == Want.piece(part))
  }

  if factory.benches[bench].is_paused { return :paused }
  if factory.can_work(bench) { return :working }
  if want_of(factory, bench) is some(:piece(part)) { :short(part) } else { :unasked }
}

// This says what `lamp_of` should, without relying on it.
pub spec fn true_lamp(factory: Factory, bench: Size) -> Lamp {
  here = factory.benches[bench]
  if here.is_paused { return :paused }
  if not holds_card(factory, bench) { return :unasked }
  if is_ready(factory, bench) { :working } else { :short(here.kit.missing[0]) }
}

// `customer` is the lamp of the bench that the belt runs to.
pub fn holds_back(belt: Belt, customer: Lamp) -> Bool {
  claim result == (customer == :short(belt.part) and belt.free == 0 and belt.filling is none)

  customer == :short(belt.part) and not belt.is_asking()
}
