test "the plan has a belt wherever one fits, except at the spare benches" {
  factory = World().factory
  for from in Station.all {
    for to in Station.all {
      is_spare = [from, to].any(station => station is :spare_screws | :spare_wheels)
      has_belt = factory.belt_between(Int(from), Int(to)) is not none
      expect has_belt == (factory.can_supply(Int(from), Int(to)) and not is_spare)
    }
  }

  expect factory.belts.map(belt => Int(belt.issued)) == first_belts().map(belt => belt.cards)
}
