// The chain of shortages behind an idle bench. A bench that lacks a part leads upstream to its
// supplier. One that lacks a card leads downstream, to the customer who hasn't emptied a bin.
must only panic explicitly

import ./belt { Belt }
import ./factory {
  Factory, are_same_loops, has_only_deliveries, holds_card, is_ready, are_bins_explained,
}
import ./kit { Kit, turn_of }
import ./part { Part }

part over_time

pub type Want = piece(Part) | card

// One waiting bench, and the belt that should bring what it wants, if it has one.
pub data Link { bench: Size, want: Want, belt: Size? }

// The first three are about the bench where the chain ends, and the others about its last link.
pub type Cause = paused | busy | no_riders | no_belt | no_cards | bin_on_its_way | card_on_its_way

// `end` is the last bench that the chain reaches. If the touched bench is itself the cause, there
// are no links.
pub data Chain { links: List<Link>, end: Size, cause: Cause }

// A belt's number in README.md's rule for choosing one, and then the way to go. Lower is better.
type Rank = (Int, Size)

// A belt that a link could follow, and the rest of the chain if it did.
data Lead { belt: Size, rank: Rank, rest: Chain }

pub fn trace(factory: Factory, touched: Size) -> Chain {
  require touched < factory.benches.size
  claim terminates
  claim every link in result.links {
    is_waiting(factory, link) and not is_ready(factory, link.bench)
  }

  claim is_unbroken(factory, result.links, touched, result.end)
  claim is_true_cause(factory, result)
  claim every link in result.links { follows_best_belt(factory, link) }

  // A fault is blamed only if there's no way round it.
  claim if result.cause is :paused | :no_belt | :no_cards {
    every link in result.links { has_only_dead_ends(factory, link) }
  }

  // The chain ends at something moving if it can, and failing that at a shop with no rider.
  claim is_best_ending(
    result.cause,
    can_reach(factory, touched, :motion),
    can_reach(factory, touched, :idle_shop),
  )
  decreases steps_left(factory, touched)

  want = want_of(factory, touched)
    else return Chain { links: [], end: touched, cause: cause_at(factory, touched) }

  // Trace along each belt that could end the wait, and keep the first of those that rank best.
  var best: Lead? = none
  for index, belt in factory.belts {
    invariant if best is some(lead) { lead.belt < index and is_sound(factory, touched, want, lead) }
    invariant every rival in 0..index {
      if could_bring(factory.belts[rival], touched, want) {
        best is some(lead)
          and (lead.rank, lead.belt) <= (standing(factory, factory.belts[rival], want), rival)
      }
    }

    if not could_bring(belt, touched, want) { continue }
    rest = match cause_on(factory, index, want) {
      some(cause) => Chain { links: [], end: touched, cause }
      none => trace(factory, far_end(belt, want))
    }

    rank = rank_of(belt, want, rest.cause)
    prove rank == standing(factory, belt, want)
    if best is some(lead) and lead.rank <= rank { continue }
    best = Lead { belt: index, rank, rest }
  }

  link = Link { bench: touched, want, belt: best?.belt }
  rest = best?.rest else Chain { links: [], end: touched, cause: :no_belt }
  Chain { ..rest, links: [link] + rest.links }
}

// A chain can't go round in a circle. It runs downstream while benches lack cards, and once it
// turns upstream, every bench that it meets has one.
spec fn steps_left(factory: Factory, bench: Size) -> Int {
  if bench >= factory.benches.size { return 0 }
  rank = Int(factory.benches[bench].kit.product)
  if holds_card(factory, bench) { rank } else { 2 * Part.all.size - rank }
}

// What a bench is waiting for. It's none if it's paused, at work, or a shop with nobody to serve.
pub fn want_of(factory: Factory, bench: Size) -> Want? {
  require bench < factory.benches.size
  claim result == lack_of(factory, bench)

  here = factory.benches[bench]
  if here.is_paused or factory.can_work(bench) { return none }
  if factory.is_asked(bench) { return Want.piece(here.kit.missing[0]) }
  if here.is_shop() { none } else { Want.card }
}

fn could_bring(belt: Belt, bench: Size, want: Want) -> Bool {
  match want {
    :piece(part) => belt.to == bench and belt.part == part
    :card => belt.from == bench
  }
}

fn far_end(belt: Belt, want: Want) -> Size {
  if want == :card { belt.to } else { belt.from }
}

// `cause` is where the chain through this belt ends.
fn rank_of(belt: Belt, want: Want, cause: Cause) -> Rank {
  nearest = if want == :card { belt.returning.min() } else { belt.bins.map(bin => bin.to_go).min() }
  if nearest is some(to_go) { return (1, to_go) }
  match cause {
    :busy | :bin_on_its_way | :card_on_its_way => (2, 0)
    :no_riders => (3, 0)
    :paused | :no_belt | :no_cards => (if belt.issued > 0 { 4 } else { 5 }, 0)
  }
}

fn cause_at(factory: Factory, bench: Size) -> Cause {
  require bench < factory.benches.size

  if factory.benches[bench].is_paused { return :paused }
  if factory.can_work(bench) { :busy } else { :no_riders }
}

// It's none if the belt has done its job, and the fault lies with the bench at its other end.
fn cause_on(factory: Factory, index: Size, want: Want) -> Cause? {
  require index < factory.belts.size

  belt = factory.belts[index]
  if belt.issued == 0 { return Cause.no_cards }
  if want == :card {
    if not belt.returning.is_empty() { return Cause.card_on_its_way }
    if belt.has_delivery() { none } else { Cause.bin_on_its_way }
  } else {
    if not belt.bins.is_empty() { return Cause.bin_on_its_way }
    if belt.is_asking() { none } else { Cause.card_on_its_way }
  }
}

// ## What a chain promises

// This says what `want_of` should, without relying on it.
spec fn lack_of(factory: Factory, bench: Size) -> Want? {
  here = try factory.benches.get(bench)
  if here.is_paused or is_ready(factory, bench) { return none }
  if holds_card(factory, bench) { return Want.piece(here.kit.missing[0]) }
  if here.kit.product == :ride { none } else { Want.card }
}

// A bench other than a shop waits for a card if none of its cards is with it. A bench waits for a
// part if it has a card, that's the first in its recipe that its kit lacks, and no belt has
// delivered anything that the kit lacks.
spec fn is_waiting(factory: Factory, link: Link) -> Bool {
  link.bench < factory.benches.size
    and not factory.benches[link.bench].is_paused
    and match link.want {
      :card => factory.benches[link.bench].kit.product != :ride and every belt in factory.belts {
        if belt.from == link.bench { belt.free == 0 and belt.filling is none }
      }
      :piece(part) => holds_card(factory, link.bench)
        and is_first_missing(factory.benches[link.bench].kit, part)
        and every belt in factory.belts {
          if belt.to == link.bench and factory.benches[link.bench].kit.missing.has(belt.part) {
            belt.bins.is_empty() or belt.bins[0].to_go > 0
          }
        }
    }
}

spec fn is_first_missing(kit: Kit, part: Part) -> Bool {
  kit.missing.has(part)
    and every other in kit.missing { turn_of(part, kit.product) <= turn_of(other, kit.product) }
}

// Whether a link's belt runs the right way from its bench, and carries what's wanted.
spec fn has_right_belt(factory: Factory, link: Link) -> Bool {
  index = link.belt else return false
  index < factory.belts.size and match link.want {
    :card => factory.belts[index].from == link.bench
    :piece(part) => factory.belts[index].to == link.bench and factory.belts[index].part == part
  }
}

// Whether `next` is the one to blame: a customer who sits on every card, or a supplier who holds a
// card and has sent nothing.
spec fn leads_to(factory: Factory, link: Link, next: Size) -> Bool {
  index = link.belt else return false
  has_right_belt(factory, link) and is_held_up_by(factory.belts[index], link.want, next)
}

spec fn is_held_up_by(belt: Belt, want: Want, bench: Size) -> Bool {
  match want {
    :card => belt.to == bench and belt.has_delivery() and belt.bins.size == belt.issued
    :piece(_) => belt.from == bench and belt.is_asking() and belt.bins.is_empty()
  }
}

// The chain starts at the touched bench, each link leads to the next, and the last one is at the
// chain's end or leads to it.
spec fn is_unbroken(factory: Factory, links: [Link], touched: Size, end: Size) -> Bool {
  if links.is_empty() { return end == touched }
  last = links[links.size - 1]
  links[0].bench == touched
    and (last.bench == end or leads_to(factory, last, end))
    and every i in 1..links.size { leads_to(factory, links[i - 1], links[i].bench) }
}

spec fn is_true_cause(factory: Factory, chain: Chain) -> Bool {
  match chain.cause {
    :paused => factory.benches[chain.end].is_paused
    :busy => is_ready(factory, chain.end)
    :no_riders => factory.benches[chain.end].kit.product == :ride
      and not factory.benches[chain.end].is_paused
      and factory.riders == 0
    else => chain.links.last() is some(link)
      and link.bench == chain.end
      and is_stuck_by(factory, link, chain.cause)
  }
}

spec fn is_stuck_by(factory: Factory, link: Link, cause: Cause) -> Bool {
  index = link.belt
    else return cause == :no_belt
      and every belt in factory.belts { not could_bring(belt, link.bench, link.want) }
  belt = factory.belts[index]
  has_right_belt(factory, link) and match cause {
    :no_cards => belt.issued == 0
    :bin_on_its_way => not belt.bins.is_empty() and belt.bins[0].to_go > 0
    :card_on_its_way => not belt.returning.is_empty()
    else => false
  }
}

// ## Which belt a chain follows

// No belt that could end the wait stands better than the link's own, or as well and was laid first.
spec fn follows_best_belt(factory: Factory, link: Link) -> Bool {
  every rival, belt in factory.belts {
    if has_right_belt(factory, Link { ..link, belt: rival }) {
      has_right_belt(factory, link)
        and link.belt is some(own)
        and (standing(factory, factory.belts[own], link.want), own)
          <= (standing(factory, belt, link.want), rival)
    }
  }
}

// The rank that a belt should have. It goes by where any chain could end, and not by `trace`.
spec fn standing(factory: Factory, belt: Belt, want: Want) -> (Int, Int) {
  ways_to_go = match want {
    :card => belt.returning
    :piece(_) => belt.bins.map(bin => bin.to_go)
  }

  if ways_to_go.min() is some(least) { return (1, least) }
  if can_lead_to(factory, belt, want, :motion) { return (2, 0) }
  if can_lead_to(factory, belt, want, :idle_shop) { return (3, 0) }
  (if belt.issued > 0 { 4 } else { 5 }, 0)
}

// Whether every way on from a link ends at a paused bench, a missing belt or a loop with no cards.
spec fn has_only_dead_ends(factory: Factory, link: Link) -> Bool {
  every rival, belt in factory.belts {
    if has_right_belt(factory, Link { ..link, belt: rival }) {
      not can_lead_to(factory, belt, link.want, :motion)
        and not can_lead_to(factory, belt, link.want, :idle_shop)
    }
  }
}

// The two ways for a chain to end with nothing at fault.
type Goal = motion | idle_shop

// Whether any chain that begins along this belt ends at the goal, whichever belts it takes later.
spec fn can_lead_to(factory: Factory, belt: Belt, want: Want, goal: Goal) -> Bool {
  decreases (
    if is_held_up_by(belt, want, far_end(belt, want)) {
      steps_left(factory, far_end(belt, want)) + 1
    } else {
      0
    },
    0,
  )

  next = far_end(belt, want)
  if is_held_up_by(belt, want, next) {
    can_reach(factory, next, goal)
  } else {
    goal == :motion and belt.issued > 0
  }
}

// The same for any chain that begins at a bench.
spec fn can_reach(factory: Factory, bench: Size, goal: Goal) -> Bool {
  decreases (steps_left(factory, bench), 1)

  if bench >= factory.benches.size { return false }
  want = lack_of(factory, bench) else return match goal {
    :motion => is_ready(factory, bench)
    :idle_shop => not factory.benches[bench].is_paused and not holds_card(factory, bench)
  }

  any belt in factory.belts {
    could_bring(belt, bench, want) and can_lead_to(factory, belt, want, goal)
  }
}

spec fn is_best_ending(cause: Cause, could_move: Bool, could_idle: Bool) -> Bool {
  match cause {
    :busy | :bin_on_its_way | :card_on_its_way => could_move
    :no_riders => could_idle and not could_move
    :paused | :no_belt | :no_cards => not could_move and not could_idle
  }
}

// What the loop in `trace` knows of a lead: it's rightly ranked, and its rest keeps the promises.
spec fn is_sound(factory: Factory, bench: Size, want: Want, lead: Lead) -> Bool {
  (belt, rest) = (factory.belts[lead.belt], lead.rest)
  next = far_end(belt, want)
  could_bring(belt, bench, want)
    and lead.rank == standing(factory, belt, want)
    and is_best_ending(
      rest.cause,
      can_lead_to(factory, belt, want, :motion),
      can_lead_to(factory, belt, want, :idle_shop),
    )
    and every link in rest.links {
      is_waiting(factory, link)
        and not is_ready(factory, link.bench)
        and follows_best_belt(factory, link)
        and if rest.cause is :paused | :no_belt | :no_cards { has_only_dead_ends(factory, link) }
    }
    and if is_held_up_by(belt, want, next) {
      is_unbroken(factory, rest.links, next, rest.end) and is_true_cause(factory, rest)
    } else {
      rest.links.is_empty()
        and rest.end == bench
        and is_stuck_by(factory, Link { bench, want, belt: lead.belt }, rest.cause)
    }
}
