import ./kit { build }

fn tire_belt(cards: Int, length: Length = 100) -> Belt {
  var belt = Belt(0, 1, :tire, length)
  for _ in 0..cards { belt.add_card() }
  belt
}

fn send_bin(edit belt: Belt) {
  if belt.free == 0 or belt.filling is not none { panic("no card is free") }
  belt.open_bin()
  while belt.filling is not none and belt.part == :tire { belt.put(build(:tire)) }
}

fn run_for(edit belt: Belt, ticks: Int) {
  for _ in 0..ticks { belt.run() }
}

test "a card rides out on a full bin, and comes back only when that's empty" {
  var belt = tire_belt(1)
  send_bin(edit belt)
  expect not belt.is_asking() and belt.stock().size == 2
  run_for(edit belt, 99)
  expect not belt.has_delivery()
  run_for(edit belt, 1)
  _ = belt.take_piece()
  run_for(edit belt, 500)
  expect not belt.is_asking()
  _ = belt.take_piece()
  run_for(edit belt, 49)
  expect belt.returning == [2]
  run_for(edit belt, 1)
  expect belt.free == 1
}

test "bins queue at the end, and close up on a short belt" {
  for (length, places) in [(100, [0, 30, 60]), (30, [0, 10, 20])] {
    var belt = tire_belt(3, length: length)
    for _ in 0..3 { send_bin(edit belt) }
    run_for(edit belt, 200)
    expect belt.bins.map(bin => bin.to_go) == places
  }
}

test "a spare card is removed before one that's on a bin" {
  var belt = tire_belt(2)
  send_bin(edit belt)
  expect belt.remove_card().size == 0 and belt.bins.size == 1
  expect belt.remove_card().size == 2 and belt.bins.size == 0
  expect belt.remove_card().size == 0 and belt.issued == 0
}

test "a loop takes no more than six cards" { expect tire_belt(9).free == 6 }

test "a bin stays halfway along a belt that's stretched" {
  var belt = tire_belt(1)
  send_bin(edit belt)
  run_for(edit belt, 50)
  belt.stretch(300)
  expect belt.bins[0].to_go == 150
}

test "cards that a shortened belt has brought together get back together" {
  var belt = tire_belt(2, length: 1000)
  for _ in 0..2 { send_bin(edit belt) }
  run_for(edit belt, 1000)
  for _ in 0..2 { _ = belt.take_piece() }
  run_for(edit belt, 30)
  for _ in 0..2 { _ = belt.take_piece() }
  belt.stretch(10)
  expect belt.returning == [9, 10]
  run_for(edit belt, 4)
  expect belt.free == 0
  run_for(edit belt, 1)
  expect belt.free == 2 and belt.returning.is_empty()
}
