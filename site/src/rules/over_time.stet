// What comes of a chain's cause, if the user leaves the floor alone. The page calls nothing here.
part of chain

// The floor after one tick for each of `arrivals`, which says whether a rider comes in that tick.
pub fn left_alone(factory: Factory, arrivals: [Bool]) -> Factory {
  claim result.belts.size == factory.belts.size
  claim every i, belt in factory.belts { is_on_time(result.belts[i], belt, arrivals.size) }

  var later = copy factory
  for ticks, does_rider_come in arrivals {
    invariant later.belts.size == factory.belts.size
    invariant every i, belt in factory.belts { is_on_time(later.belts[i], belt, ticks) }

    later.tick()
    if does_rider_come { _ = later.admit_rider() }
  }

  later
}

// Whether a belt's nearest bin and nearest card are just where they should be after so many ticks.
// It says nothing of either once it has been there for a tick.
spec fn is_on_time(later: Belt, belt: Belt, ticks: Int) -> Bool {
  (if belt.bins.first() is some(bin) and ticks <= bin.to_go {
    later.bins.size > 0 and later.bins[0].to_go == bin.to_go - ticks
  })
    and if belt.returning.first() is some(to_go) and ticks <= flight_ticks(to_go) {
      if ticks == flight_ticks(to_go) {
        later.free > 0
      } else {
        later.returning.size > 0 and later.returning[0] == to_go - 2 * ticks
      }
    }
}

// A card flies twice as fast as a bin rides.
spec fn flight_ticks(to_go: Int) -> Int { max((to_go + 1) / 2, 1) }

// A bin or a card that a chain says is on its way does come, and within its belt's time.
pub proof fn what_is_on_its_way_comes(factory: Factory, touched: Size, arrivals: [Bool]) {
  require touched < factory.benches.size
  claim if trace(factory, touched) returns chain
      and left_alone(factory, arrivals) returns later
      and chain.cause is :bin_on_its_way | :card_on_its_way {
    chain.links.last()?.belt is some(i)
      and has_come(later.belts[i], factory.belts[i], chain.cause, arrivals.size)
  }
}

spec fn has_come(later: Belt, belt: Belt, cause: Cause, ticks: Int) -> Bool {
  if cause == :bin_on_its_way {
    belt.bins.first() is some(bin)
      and 1 <= bin.to_go <= belt.length
      and if ticks <= bin.to_go { later.has_delivery() == (ticks == bin.to_go) }
  } else {
    belt.returning.first() is some(to_go)
      and to_go <= belt.length
      and if ticks == flight_ticks(to_go) { later.free > 0 }
  }
}
