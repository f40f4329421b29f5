// What comes of a chain's cause, if the user leaves the floor alone. The page calls nothing here.
part of chain

// The floor after one tick for each of `arrivals`, which says whether a rider comes in that tick.
pub fn left_alone(factory: Factory, arrivals: [Bool]) -> Factory {
  claim result.belts.size == factory.belts.size
  claim every i, belt in factory.belts { is_on_time(result.belts[i], belt, arrivals.size) }
  claim stays_stranded(result, factory)

  var later = copy factory
  for ticks, does_rider_come in arrivals {
    invariant later.belts.size == factory.belts.size
    invariant every i, belt in factory.belts { is_on_time(later.belts[i], belt, ticks) }
    invariant stays_stranded(later, factory)

    spec before = later
    later.tick()
    proof a_tick_frees_no_stranded_bench(later, before, factory)
    if does_rider_come { _ = later.admit_rider() }
  }

  later
}

// Whether a belt's nearest bin and nearest card are just where they should be after so many ticks.
// It says nothing of either once it has been there for a tick.
spec fn is_on_time(later: Belt, belt: Belt, ticks: Int) -> Bool {
  (if belt.bins.first() is some(bin) and ticks <= bin.to_go {
    later.bins.size > 0 and later.bins[0].to_go == bin.to_go - ticks
  })
    and if belt.returning.first() is some(to_go) and ticks <= flight_ticks(to_go) {
      if ticks == flight_ticks(to_go) {
        later.free > 0
      } else {
        later.returning.size > 0 and later.returning[0] == to_go - 2 * ticks
      }
    }
}

// A card flies twice as fast as a bin rides.
spec fn flight_ticks(to_go: Int) -> Int { max((to_go + 1) / 2, 1) }

// A bin or a card that a chain says is on its way does come, and within its belt's time.
pub proof fn what_is_on_its_way_comes(factory: Factory, touched: Size, arrivals: [Bool]) {
  require touched < factory.benches.size
  claim if trace(factory, touched) returns chain
      and left_alone(factory, arrivals) returns later
      and chain.cause is :bin_on_its_way | :card_on_its_way {
    chain.links.last()?.belt is some(i)
      and has_come(later.belts[i], factory.belts[i], chain.cause, arrivals.size)
  }
}

spec fn has_come(later: Belt, belt: Belt, cause: Cause, ticks: Int) -> Bool {
  if cause == :bin_on_its_way {
    belt.bins.first() is some(bin)
      and 1 <= bin.to_go <= belt.length
      and if ticks <= bin.to_go { later.has_delivery() == (ticks == bin.to_go) }
  } else {
    belt.returning.first() is some(to_go)
      and to_go <= belt.length
      and if ticks == flight_ticks(to_go) { later.free > 0 }
  }
}

// When a chain blames a fault, its benches finish nothing until the user changes something.
pub proof fn a_blamed_fault_stops_its_chain(factory: Factory, touched: Size, arrivals: [Bool]) {
  require touched < factory.benches.size
  claim if trace(factory, touched) returns chain
      and left_alone(factory, arrivals) returns later
      and chain.cause is :paused | :no_belt | :no_cards {
    every link in chain.links {
      later.benches[link.bench].made == factory.benches[link.bench].made
    }
  }

  prove every link: Link {
    if is_waiting(factory, link) and has_only_dead_ends(factory, link) {
      is_stranded(factory, link.bench)
    }
  } by {
    dead_ends_strand(factory, link)
  }
}

proof fn dead_ends_strand(factory: Factory, link: Link) {
  require is_waiting(factory, link) and has_only_dead_ends(factory, link)
  claim is_stranded(factory, link.bench)

  // The first missing part in the recipe is the first in the kit.
  prove lack_of(factory, link.bench) == link.want
}

// Whether every chain from a bench ends at a fault.
spec fn is_stranded(factory: Factory, bench: Size) -> Bool {
  not can_reach(factory, bench, :motion) and not can_reach(factory, bench, :idle_shop)
}

spec fn stays_stranded(later: Factory, factory: Factory) -> Bool {
  later.benches.size == factory.benches.size
    and are_same_loops(later.belts, factory.belts)
    and every bench in 0..factory.benches.size {
      if is_stranded(factory, bench) { still_waits(later, factory, bench) }
    }
}

// A stranded bench may pick up other parts, but it never gets what it was waiting for.
spec fn still_waits(later: Factory, factory: Factory, bench: Size) -> Bool {
  (now, was) = (later.benches[bench], factory.benches[bench])
  now.made == was.made
    and now.is_paused == was.is_paused
    and now.kit.product == was.kit.product
    and (every part in now.kit.missing { was.kit.missing.has(part) })
    and match lack_of(factory, bench) {
      none => was.is_paused
      some(:card) => every belt in later.belts {
        if belt.from == bench { belt.bins.size == belt.issued }
      }
      some(:piece(part)) => now.kit.missing.has(part) and every belt in later.belts {
        if belt.to == bench and belt.part == part { belt.bins.is_empty() }
      }
    }
}

// What the next two lemmas need to know of a tick.
spec fn is_tick(after: Factory, before: Factory) -> Bool {
  after.benches.size == before.benches.size
    and are_same_loops(after.belts, before.belts)
    and (every i in 0..after.belts.size { are_bins_explained(after, before, i) })
    and every i, bench in after.benches {
      bench.is_paused == before.benches[i].is_paused
        and bench.kit.product == before.benches[i].kit.product
        and (bench.made == before.benches[i].made or is_ready(before, i))
        and has_only_deliveries(bench, before, i)
    }
}

proof fn a_tick_frees_no_stranded_bench(after: Factory, before: Factory, factory: Factory) {
  require stays_stranded(before, factory) and is_tick(after, before)
  claim stays_stranded(after, factory)

  // None of them finishes anything, and so none sends a bin to another.
  prove every bench in 0..factory.benches.size {
    if is_stranded(factory, bench) { after.benches[bench].made == before.benches[bench].made }
  }

  prove every bench in 0..factory.benches.size {
    if is_stranded(factory, bench) { still_waits(after, factory, bench) }
  } by {
    keeps_waiting(after, before, factory, bench)
  }
}

proof fn keeps_waiting(after: Factory, before: Factory, factory: Factory, bench: Size) {
  require stays_stranded(before, factory) and is_tick(after, before)
  require bench < factory.benches.size and is_stranded(factory, bench)
  require every other in 0..factory.benches.size {
    if is_stranded(factory, other) { after.benches[other].made == before.benches[other].made }
  }

  claim still_waits(after, factory, bench)

  prove still_waits(before, factory, bench)

  want = lack_of(factory, bench) else return
  prove every belt in factory.belts {
    if could_bring(belt, bench, want) and belt.issued > 0 {
      is_held_up_by(belt, want, far_end(belt, want))
        and is_stranded(factory, far_end(belt, want))
        and still_waits(before, factory, far_end(belt, want))
    }
  }

  prove every i, belt in factory.belts {
    if could_bring(belt, bench, want) { after.belts[i].bins.size == before.belts[i].bins.size }
  }
}
