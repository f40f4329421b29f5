import ./part { listed }

// A bench for every part, with a short belt wherever one fits. A part's number is its bench's,
// and any spare benches come after those.
pub fn full_floor(spares: [Part] = []) -> Factory {
  var factory = Factory(Part.all + spares)
  for from in 0..factory.benches.size {
    for to in 0..factory.benches.size {
      if factory.can_supply(from, to) { factory.lay_belt(from, to, 40) }
    }
  }

  factory
}

pub fn run_for(edit factory: Factory, ticks: Int) {
  for _ in 0..ticks { factory.tick() }
}

pub fn belt_of(factory: Factory, from: Part, to: Part) -> Size {
  factory.belt_between(Int(from), Int(to)) else panic("there's no such belt")
}

// What a user or a rider might do next. Numbers wrap round to the benches and belts that there are.
pub type Move =
  | wait(u8)
  | rider
  | pause(u8, Bool)
  | add_card(u8)
  | remove_card(u8)
  | remove_belt(u8)
  | lay_belt(u8, u8)

// Returns any pieces that were taken off the floor.
pub fn play(edit factory: Factory, move: Move) -> List<Piece> {
  (benches, belts) = (factory.benches.size, factory.belts.size)
  match move {
    :wait(ticks) => run_for(edit factory, Int(ticks) * 2)
    :rider => _ = factory.admit_rider()
    :pause(n, is_paused) => factory.set_paused(Int(n) % benches, is_paused)
    :add_card(n) if belts > 0 => factory.add_card(Int(n) % belts)
    :remove_card(n) if belts > 0 => return factory.remove_card(Int(n) % belts)
    :remove_belt(n) if belts > 0 => return factory.remove_belt(Int(n) % belts)
    :lay_belt(n, length) => {
      whole = full_floor().belts
      belt = whole[Int(n) % whole.size]
      factory.lay_belt(belt.from, belt.to, Int(length) + 1)
    }
    else => {}
  }

  []
}

// A full floor that has been running long enough to have bins and cards everywhere.
pub fn busy_floor() -> Factory {
  var factory = full_floor()
  for _ in 0..5 { _ = factory.admit_rider() }
  run_for(edit factory, 1300)
  factory
}

fn count_in(pieces: [Piece], kind: Part) -> Int {
  pieces.count(piece => piece.part == kind)
    + pieces.sum(piece => piece.inside.count(it => it == kind))
}

test "with no riders, the floor fills one bin for each card and then stops" {
  var factory = full_floor()
  run_for(edit factory, 6000)
  expect factory.belts.all(belt => belt.bins.size == 2 and belt.has_delivery())
  expect every bench in 0..factory.benches.size { not factory.can_work(bench) }
  expect factory.benches[Int(Part.bicycle)].made == 2 and factory.sold == 0
}

test "six riders pull exactly six bicycles' worth of parts through the floor" {
  var factory = full_floor()
  run_for(edit factory, 6000)
  before = factory.benches.map(bench => bench.made)

  // Six bicycles use a whole number of every kind of bin.
  for _ in 0..6 { expect factory.admit_rider() }
  run_for(edit factory, 6000)
  expect factory.sold == 6 and factory.riders == 0
  for part in [Part.spoke, :tire, :tube, :screw, :pad, :cog, :wheel] {
    expect factory.benches[Int(part)].made - before[Int(part)] == 6 * listed(:bicycle, part)
  }
}

test "a loop with no cards stops the line, and one card starts it again" {
  var factory = full_floor()
  screws = belt_of(factory, :screw, :pedal)
  for _ in 0..2 { _ = factory.remove_card(screws) }
  _ = factory.admit_rider()
  run_for(edit factory, 4000)
  expect factory.sold == 0 and factory.benches[Int(Part.bicycle)].kit.missing == [:crank]
  factory.add_card(screws)
  run_for(edit factory, 4000)
  expect factory.sold == 1
}

test "a bench with three customers serves them in turn" {
  var factory = full_floor()
  for part in [Part.pedal, :handlebar, :saddle] { factory.set_paused(Int(part), true) }
  run_for(edit factory, 3 * 3 * Part.screw.build_ticks)
  expect factory.belts.filter(belt => belt.part == :screw).map(belt => belt.bins.size) == [1, 1, 1]
}

test "the ninth rider finds the queue full" {
  var factory = full_floor()
  expect List.filled_by(9, _ => factory.admit_rider()).count(it => it) == 8
}

test "every part that was made is on the floor, sold or scrapped" (moves: List<Move>) {
  var factory = busy_floor(), loose = List<Piece>()
  for move in moves { loose.append(play(edit factory, move)) }
  loose.append(factory.belts.flat_map(belt => belt.stock()))
  for kind in Part.all.filter(it => it != :ride) {
    in_kits = factory.benches.sum(bench => bench.kit.inside.count(it => it == kind))
    expect factory.benches[Int(kind)].made
      == count_in(loose, kind) + in_kits + factory.sold * listed(:ride, kind)
  }
}

test "two shops that are both ready sell only one bicycle to the last rider" {
  var factory = full_floor(spares: [:ride])
  run_for(edit factory, 9000)
  _ = factory.admit_rider()
  run_for(edit factory, 200)
  shops = factory.benches.filter(bench => bench.is_shop())
  expect factory.sold == 1 and factory.riders == 0
  expect shops.map(shop => (shop.made, shop.ticks_worked)) == [(1, 40), (0, 39)]
}

test "whatever was done to a floor, it sells again once each loop has a card and nobody is paused" (
  moves: List<Move>,
) {
  set_time_limit(120s)
  var factory = busy_floor()
  for move in moves { _ = play(edit factory, move) }
  for bench in 0..factory.benches.size { factory.set_paused(bench, false) }
  for planned in full_floor().belts {
    if factory.belt_between(planned.from, planned.to) is none {
      factory.lay_belt(planned.from, planned.to, planned.length)
    }
  }

  // One card is the fewest that a loop can work with, and the likeliest to jam.
  for belt in 0..factory.belts.size {
    while factory.belts[belt].issued > 1 { _ = factory.remove_card(belt) }
    if factory.belts[belt].issued == 0 { factory.add_card(belt) }
  }

  // The floor can't have the parts for eight bicycles in stock, so every bench has to work.
  while factory.admit_rider() {}
  before = factory.sold
  run_for(edit factory, 20_000)
  expect factory.sold == before + longest_queue
}
