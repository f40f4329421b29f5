import ../rules/chain { trace }
import ../rules/factory { Move, busy_floor, full_floor, play }

// A bench's lamp, worked out from its chain and not by `lamp_of`.
fn lamp_by_chain(factory: Factory, bench: Size) -> Lamp {
  chain = trace(factory, bench)
  if chain.links.first() is some(link) {
    return if link.want is :piece(part) { :short(part) } else { :unasked }
  }

  match chain.cause {
    :paused => :paused
    :busy => :working
    else => :unasked
  }
}

// Adds up the floors as they stood after each tick, in the slow and obvious way.
fn expect_counts(tally: Tally, seen: [Factory]) {
  expect tally.ticks() == seen.size
  lamps = List.filled_by(tally.times.size, i => seen.map(factory => lamp_by_chain(factory, i)))
  for bench, times in tally.times {
    expect times == Times {
      working: lamps[bench].count(lamp => lamp == :working),
      short: lamps[bench].count(lamp => lamp is :short(_)),
      unasked: lamps[bench].count(lamp => lamp == :unasked),
      paused: lamps[bench].count(lamp => lamp == :paused),
      short_of: Part.all.map(part => lamps[bench].count(lamp => lamp == :short(part))),
    }
  }

  for i, held in tally.held_back {
    var ticks = 0
    for tick, factory in seen {
      belt = factory.belts[i]
      is_short = lamps[belt.to][tick] == :short(belt.part)
      if is_short and belt.free == 0 and belt.filling is none { ticks += 1 }
    }

    expect held == ticks
  }

  expect tally.stock == seen.sum(factory => factory.belts.sum(belt => belt.stock().size))
}

test "on any floor, each tick is counted once for each bench, as its chain tells it" (
  moves: List<Move>,
  ticks: u8,
) {
  set_time_limit(120s)
  var factory = busy_floor(), seen = List<Factory>()
  for move in moves { _ = play(edit factory, move) }
  var tally = Tally(factory)
  for _ in 0..ticks {
    factory.tick()
    tally.count(factory, none)
    seen.push(factory)
  }

  expect_counts(tally, seen)
}

test "a tick is forgotten just two minutes later" {
  set_time_limit(120s)
  var factory = full_floor(), tally = Tally(factory), seen = List<Factory>()
  for tick in 0..each(7199, 7200, 7201, 9000) {
    if tick % 200 == 0 { _ = factory.admit_rider() }
    factory.tick()
    tally.count(factory, none)
    seen.push(factory)
  }

  expect_counts(tally, seen[max(seen.size - 7200, 0)..])
}

test "a sale and its wait are forgotten together" {
  factory = full_floor()
  var tally = Tally(factory)
  for wait in [50, 7] { tally.count(factory, wait) }
  for _ in 2..7200 { tally.count(factory, none) }
  for (sales, waited) in [(2, 57), (1, 7), (0, 0)] {
    expect tally.sales == sales and tally.waited == waited
    tally.count(factory, none)
  }
}
