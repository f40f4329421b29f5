// The fault that the third lesson hides: one loop loses its cards, and the learner has to find it.
import ../rules/chain { trace }
import ../rules/factory { joins }
import ./plan { Station }
import ./world { Ends, World }

// The belt whose cards were hidden. It's mended by a sale that's made while that belt has a card.
pub type Fault { belt: Ends, pub readonly is_mended: Bool = false }

// Call this after each of the world's ticks.
pub fn Fault.observe(edit self, world: World) {
  spec is_sale = world.street.ended_wait is not none
  spec has_a_card = any belt in world.factory.belts {
    joins(belt, Int(old @belt.from), Int(old @belt.to)) and belt.issued > 0
  }

  claim self == Fault { ..old self, is_mended: old @is_mended or is_sale and has_a_card }

  if world.has_just_sold() and @has_a_card(world) { @is_mended = true }
}

pub fn Fault.has_a_card(self, world: World) -> Bool {
  world.place_of(@belt) is some(index) and world.factory.belts[index].issued > 0
}

// Takes every card from one loop, and skips ahead until that has stopped the shop. It tries each
// loop in turn from the one that `dice` chooses, and is none if the shop would miss none of them.
pub fn hide_fault(edit world: World, dice: Size) -> Fault? {
  spec before = old world.factory.belts
  claim if result is none { identical(world, old world) }
  claim world.factory.belts.size == before.size
  claim if result is some(hidden) { not hidden.is_mended }

  // The belt that's named had cards and has lost them all, and no other has lost any.
  claim if result is some(hidden) {
    any was in before {
      joins(was, Int(hidden.belt.from), Int(hidden.belt.to)) and was.issued > 0
    }
  }

  claim every i, was in before {
    is_hidden = result is some(hidden) and joins(was, Int(hidden.belt.from), Int(hidden.belt.to))
    world.factory.belts[i].issued == (if is_hidden { 0 } else { was.issued })
  }

  // The learner can find it: touching the shop lights a chain that ends at this very belt.
  claim if result is some(hidden) and trace(world.factory, Int(Station.shop)) returns chain {
    chain.cause == :no_cards
      and chain.links.last()?.belt is some(i)
      and joins(world.factory.belts[i], Int(hidden.belt.from), Int(hidden.belt.to))
  }

  // It refuses only when the shop would miss no loop.
  claim if result is none {
    every i in 0..before.size { would_not_be_missed(old world, i) }
  }

  count = world.factory.belts.size
  for turn in 0..count {
    invariant every i in 0..count {
      // The loops that have been tried are those less than `turn` round from the first.
      steps = if i >= dice % count { i - dice % count } else { i - dice % count + count }
      if steps < turn { would_not_be_missed(world, i) }
    }

    index = (dice % count + turn) % count
    if world.factory.belts[index].issued == 0 { continue }
    later = without_cards(world, index)
    chain = trace(later.factory, Int(Station.shop))
    if chain.cause != :no_cards or chain.links.last()?.belt != index { continue }

    fault = Fault { belt: world.ends_of(index) }
    world = later
    return fault
  }

  none
}

// A loop is missed if, two minutes after it has lost its cards, the shop is stopped for want of
// them.
spec fn would_not_be_missed(world: World, belt: Size) -> Bool {
  if world.factory.belts[belt].issued > 0 and without_cards(world, belt) returns later {
    if trace(later.factory, Int(Station.shop)) returns chain {
      chain.cause != :no_cards or chain.links.last()?.belt != belt
    }
  }
}

// The world two minutes after a belt has lost its cards.
fn without_cards(take world: World, belt: Size) -> World {
  require belt < world.factory.belts.size
  claim result.factory.belts.size == old world.factory.belts.size
  claim every i, was in old world.factory.belts {
    joins(result.factory.belts[i], was.from, was.to)
      and result.factory.belts[i].issued == (if i == belt { 0 } else { was.issued })
  }

  for _ in 0..world.factory.belts[belt].issued { _ = world.remove_card(belt) }
  world.run_for(120)
  world
}
