// Five things for a learner to try, and how to tell that each has been done.
import ../rules/chain { Chain, trace }
import ../rules/factory { joins }
import ../rules/part { Part }
import ./plan { Station }
import ./world { World }

const lean_cards = 42
const lean_sales = 18
const rush_sales = 32

pub table Lesson | title: Str {
  shortage       | "One missing piece"
  pull           | "Nothing without a card"
  fault          | "Find the fault"
  lean           | "Run lean"
  rush           | "Rush hour"
}

pub fn Lesson.task(self) -> Text {
  match self {
    :shortage =>
      "Touch Screws, and pause it. Let the riders queue (Fast helps), and then touch the Shop."
    :pull => "While bicycles are selling and no bench is paused, slide the riders down to 0. When every lamp is blue, touch a bench."
    :fault => "Have one loop's cards taken away while you aren't looking. Trace the stoppage, and give that belt a card. Tick “One why at a time” to guess each link before you see it."
    :lean => "Sell {lean_sales} bicycles in two minutes, with no more than {lean_cards} cards on the floor. Which loops can spare some? Time study shows how long each holds its customer back."
    :rush => "Call more riders, and sell {rush_sales} bicycles in two minutes. You'll have to draw belts for the spare wheel bench. Then follow the trail under Time study to what slows the line."
  }
}

pub table moral(lesson: Lesson) -> Str {
  :shortage => "The cheapest part stops the line as surely as the dearest."
  :pull     => "Each card fills one bin, and no more. The cards set a limit on stock, and only a sale sets them moving."
  :fault    => "Most idle benches aren't the problem. Keep asking why until you reach the one that is."
  :lean     => "A loop needs just enough cards to cover its round trip. Any more only hold stock."
  :rush     => "Only help for the slowest bench sells more. After that, something else is the slowest."
}

// The belt whose cards were hidden. It's mended by a sale that's made while that belt has a card.
pub type Fault { from: Station, to: Station, is_mended: Bool = false }

// Call this after each of the world's ticks.
pub fn Fault.observe(edit self, world: World) {
  spec is_sale = world.street.ended_wait is not none
  spec has_a_card = any belt in world.factory.belts {
    joins(belt, Int(old @from), Int(old @to)) and belt.issued > 0
  }

  claim self == Fault { ..old self, is_mended: old @is_mended or is_sale and has_a_card }

  if world.street.ended_wait is not none and @has_a_card(world) { @is_mended = true }
}

fn Fault.has_a_card(self, world: World) -> Bool {
  world.belt_between(@from, @to) is some(belt) and world.factory.belts[belt].issued > 0
}

// `chain` is the one that the learner is looking at.
pub fn Lesson.is_done(self, world: World, chain: Chain?, fault: Fault?) -> Bool {
  match self {
    :shortage => chain is some(shown)
      and shown.cause == :paused
      and Station.all[shown.end].product == :screw
      and shown.links.first()?.bench == Int(Station.shop)
    :pull => chain is not none
      and world.street.demand == 0
      and is_at_rest(world)
      and lacks_only_riders(world)
    :fault => fault is some(hidden) and hidden.is_mended
    :lean => world.history.sold_in(2) >= lean_sales and most_cards_lately(world) <= lean_cards
    :rush => world.history.sold_in(2) >= rush_sales
  }
}

// How near the learner is, for the lessons that take time.
pub fn Lesson.progress(self, world: World, fault: Fault?) -> Text? {
  sold = world.history.sold_in(2)
  match self {
    :fault if fault is some(hidden) and hidden.has_a_card(world) =>
      "That belt has a card again. Let time run, and if nothing sells, touch the Shop."
    :lean => "Last two minutes: {sold} sold, with up to {most_cards_lately(world)} cards."
    :rush => "Last two minutes: {sold} sold."
    else => none
  }
}

// Whether every lamp is blue, and no card is on its way back.
fn is_at_rest(world: World) -> Bool {
  Station.all.all(station => not world.factory.is_asked(Int(station)))
    and world.factory.benches.all(bench => not bench.is_paused)
    and world.factory.belts.all(belt => belt.returning.is_empty())
}

// A floor with no cards is at rest too. On one that's full, every part waits for a rider.
fn lacks_only_riders(world: World) -> Bool {
  waiting = Station.all.filter(station => trace(world.factory, Int(station)).cause == :no_riders)
  Part.all.all(part => waiting.any(station => station.product == part))
}

fn most_cards_lately(world: World) -> Int { world.history.most_cards_in(2, world.factory) }

// Takes every card from one loop, and skips ahead until that has stopped the shop. It tries each
// loop in turn from the one that `dice` chooses, and is none if the shop would miss none of them.
pub fn hide_fault(edit world: World, dice: Size) -> Fault? {
  spec before = old world.factory.belts
  claim if result is none { identical(world, old world) }
  claim world.factory.belts.size == before.size
  claim if result is some(hidden) { not hidden.is_mended }

  // The belt that's named had cards and has lost them all, and no other has lost any.
  claim if result is some(hidden) {
    any was in before {
      joins(was, Int(hidden.from), Int(hidden.to)) and was.issued > 0
    }
  }

  claim every i, was in before {
    is_hidden = result is some(hidden) and joins(was, Int(hidden.from), Int(hidden.to))
    world.factory.belts[i].issued == (if is_hidden { 0 } else { was.issued })
  }

  // The learner can find it: touching the shop lights a chain that ends at this very belt.
  claim if result is some(hidden) and trace(world.factory, Int(Station.shop)) returns chain {
    chain.cause == :no_cards
      and chain.links.last()?.belt is some(i)
      and joins(world.factory.belts[i], Int(hidden.from), Int(hidden.to))
  }

  // It refuses only when the shop would miss no loop.
  claim if result is none {
    every i in 0..before.size { would_not_be_missed(old world, i) }
  }

  count = world.factory.belts.size
  for turn in 0..count {
    invariant every i in 0..count {
      // The loops that have been tried are those less than `turn` round from the first.
      steps = if i >= dice % count { i - dice % count } else { i - dice % count + count }
      if steps < turn { would_not_be_missed(world, i) }
    }

    index = (dice % count + turn) % count
    belt = world.factory.belts[index]
    if belt.issued == 0 { continue }
    later = without_cards(world, index)
    chain = trace(later.factory, Int(Station.shop))
    if chain.cause != :no_cards or chain.links.last()?.belt != index { continue }

    fault = Fault { from: Station.all[belt.from], to: Station.all[belt.to] }
    world = later
    return fault
  }

  none
}

// A loop is missed if, two minutes after it has lost its cards, the shop is stopped for want of
// them.
spec fn would_not_be_missed(world: World, belt: Size) -> Bool {
  if world.factory.belts[belt].issued > 0 and without_cards(world, belt) returns later {
    if trace(later.factory, Int(Station.shop)) returns chain {
      chain.cause != :no_cards or chain.links.last()?.belt != belt
    }
  }
}

// The world two minutes after a belt has lost its cards.
fn without_cards(take world: World, belt: Size) -> World {
  require belt < world.factory.belts.size
  claim result.factory.belts.size == old world.factory.belts.size
  claim every i, was in old world.factory.belts {
    joins(result.factory.belts[i], was.from, was.to)
      and result.factory.belts[i].issued == (if i == belt { 0 } else { was.issued })
  }

  for _ in 0..world.factory.belts[belt].issued { _ = world.remove_card(belt) }
  world.run_for(120)
  world
}
