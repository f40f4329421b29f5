import ./factory { belt_of, full_floor, run_for }

test "a lamp shows work, a shortage, the lack of a card or a rider, or a pause" {
  var factory = full_floor()
  factory.set_paused(Int(Part.pad), true)
  for _ in 0..2 { _ = factory.remove_card(belt_of(factory, :tire, :wheel)) }
  expect [Part.cog, :wheel, :tire, :ride, :pad].map(part => lamp_of(factory, Int(part)))
    == [:working, :short(:rim), :unasked, :unasked, :paused]
}

test "a loop holds its customer back only while the supplier has none of its cards" {
  var factory = full_floor()
  (cogs, pedals) = (belt_of(factory, :cog, :crank), belt_of(factory, :pedal, :crank))
  _ = factory.remove_card(cogs)
  for _ in 0..2 { _ = factory.remove_card(pedals) }

  // The one card for cogs is free, then on the bin that's being filled, and then on the belt.
  for (ticks, is_held_back) in [(0, false), (5, false), (Part.cog.build_ticks, true)] {
    run_for(edit factory, ticks)
    lamp = lamp_of(factory, Int(Part.crank))
    expect lamp == :short(:cog) and holds_back(factory.belts[cogs], lamp) == is_held_back

    // The kit lacks pedals too, but they aren't the part that's named.
    expect not holds_back(factory.belts[pedals], lamp)
  }
}
