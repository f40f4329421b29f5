import ./factory { Move, belt_of, busy_floor, full_floor, play, run_for }

// Lets the floor run, with riders always waiting, until nothing more can move.
fn settled(take factory: Factory) -> Factory {
  for _ in 0..30 {
    _ = factory.admit_rider()
    run_for(edit factory, 400)
  }

  factory
}

// The benches that a chain passes, by what they make, and its cause.
fn outline_at(factory: Factory, touched: Part) -> (List<Part>, Part, Cause) {
  chain = trace(factory, Int(touched))
  (chain.links.map(link => Part.all[link.bench]), Part.all[chain.end], chain.cause)
}

test "an empty shop is traced upstream to the paused bench" {
  var factory = full_floor()
  factory.set_paused(Int(Part.screw), true)
  stopped = settled(factory)
  expect outline_at(stopped, :ride) == ([:ride, :bicycle, :crank, :pedal], :screw, :paused)
  expect trace(stopped, Int(Part.ride)).links.map(link => link.want)
    == [:piece(:bicycle), :piece(:crank), :piece(:pedal), :piece(:screw)]
  expect outline_at(stopped, :screw) == ([], :screw, :paused)
}

test "a bench with no card is traced downstream, and then up another branch" {
  var factory = full_floor()
  factory.set_paused(Int(Part.cog), true)
  expect outline_at(settled(factory), :spoke) == ([:spoke, :wheel, :bicycle, :crank], :cog, :paused)
}

test "a chain can end at a loop with no cards, or where a belt is missing" {
  var factory = full_floor()
  tires = belt_of(factory, :tire, :wheel)
  for _ in 0..2 { _ = factory.remove_card(tires) }
  expect outline_at(settled(factory), :bicycle) == ([:bicycle, :wheel], :wheel, :no_cards)
  _ = factory.remove_belt(tires)
  expect outline_at(settled(factory), :bicycle) == ([:bicycle, :wheel], :wheel, :no_belt)
  expect outline_at(factory, :tire) == ([:tire], :tire, :no_belt)
}

test "a full floor is idle because nobody is buying" {
  var factory = full_floor()
  run_for(edit factory, 6000)
  expect outline_at(factory, :cog) == ([:cog, :crank, :bicycle], :ride, :no_riders)
}

test "a short wait is traced to the busy bench, the bin or the card" {
  var factory = full_floor()
  _ = factory.remove_card(belt_of(factory, :cog, :crank))
  expect outline_at(factory, :crank) == ([:crank], :cog, :busy)
  run_for(edit factory, Part.cog.build_ticks + 5)
  expect outline_at(factory, :cog) == ([:cog], :cog, :bin_on_its_way)
  run_for(edit factory, 50)
  expect outline_at(factory, :cog) == ([:cog], :cog, :card_on_its_way)
}

test "of two belts for one part, the chain follows the one that has cards" {
  var factory = Factory([:tube, :tube, :rim, :wheel])
  for (from, to) in [(0, 2), (1, 2), (2, 3)] { factory.lay_belt(from, to, 40) }
  for _ in 0..2 { _ = factory.remove_card(0) }
  expect trace(factory, 2).end == 1
}

test "of two dead ends, the chain follows the first that was laid, unless that has no cards" {
  var factory = Factory([:tube, :tube, :rim, :wheel])
  for (from, to) in [(1, 2), (0, 2), (2, 3)] { factory.lay_belt(from, to, 40) }
  for bench in [0, 1] { factory.set_paused(bench, true) }
  expect trace(factory, 2).end == 1

  // A belt that's moved keeps its turn, and one that's taken up loses it.
  factory.lay_belt(1, 2, 90)
  expect trace(factory, 2).end == 1
  _ = factory.remove_belt(0)
  factory.lay_belt(1, 2, 40)
  expect trace(factory, 2).end == 0

  for _ in 0..2 { _ = factory.remove_card(0) }
  expect trace(factory, 2).end == 1
}

test "a bench works in the next tick unless a chain shows it as idle" (moves: List<Move>) {
  var factory = busy_floor()
  for move in moves { _ = play(edit factory, move) }
  var later = copy factory
  later.tick()
  for i, bench in factory.benches {
    chain = trace(factory, i)
    is_shown_busy = chain.links.is_empty() and chain.cause == :busy
    expect later.benches[i].ticks_worked - bench.ticks_worked == (if is_shown_busy { 1 } else { 0 })
  }
}

test "when a chain blames a fault, its benches finish nothing however long they're left" (
  paused: Part,
  moves: List<Move>,
) {
  set_time_limit(120s)
  var factory = full_floor(spares: [:screw, :wheel])
  factory.set_paused(Int(paused), true)
  for _ in 0..5 { _ = factory.admit_rider() }
  run_for(edit factory, 1300)
  for move in moves { _ = play(edit factory, move) }
  later = settled(factory)
  for touched in 0..factory.benches.size {
    chain = trace(factory, touched)
    if chain.cause is not (:paused | :no_belt | :no_cards) { continue }
    for link in chain.links {
      expect later.benches[link.bench].made == factory.benches[link.bench].made
    }
  }
}

test "a link names the first part that's missing in the recipe, whichever came before it" {
  for (supplied, wanted) in [(Part.rim, Part.spoke), (:spoke, :rim), (:tire, :rim)] {
    var factory = full_floor()
    for part in [Part.rim, :spoke, :tire] { factory.set_paused(Int(part), part != supplied) }
    run_for(edit factory, 600)
    expect factory.benches[Int(Part.wheel)].kit.inside.has(supplied)
    expect trace(factory, Int(Part.wheel)).links[0].want == :piece(wanted)
  }
}

test "the bin and then the card that a chain blames come after their belt's time" {
  var factory = full_floor()
  cogs = belt_of(factory, :cog, :crank)
  _ = factory.remove_card(cogs)

  // The bin made the first of its 40 steps in the tick that filled it.
  sent = left_alone(factory, List.filled(Part.cog.build_ticks, false))
  expect outline_at(sent, :crank) == ([:crank], :crank, :bin_on_its_way)
  expect not left_alone(sent, List.filled(38, true)).belts[cogs].has_delivery()
  expect left_alone(sent, List.filled(39, true)).belts[cogs].has_delivery()

  // The pick takes 10 ticks, and the last of those is the first of the card's 20.
  emptied = left_alone(sent, List.filled(39 + 10, false))
  expect outline_at(emptied, :cog) == ([:cog], :cog, :card_on_its_way)
  expect outline_at(left_alone(emptied, List.filled(18, true)), :cog).2 == :card_on_its_way
  expect outline_at(left_alone(emptied, List.filled(19, true)), :cog).2 == :busy
}
