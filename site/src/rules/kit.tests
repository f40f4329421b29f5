// Builds a piece from nothing, as a floor with every bench would.
pub fn build(product: Part, serial: Int = 0) -> Piece {
  var kit = Kit(product, serial)
  while kit.missing.last() is some(part) {
    kit.add(build(part, serial: if part == :frame { 7 } else { 0 }))
  }

  kit.finish()
}

test "a bicycle holds 32 raw parts and 10 assemblies" {
  inside = build(:bicycle).inside
  expect Part.all.map(kind => inside.count(it => it == kind))
    == [12, 2, 9, 5, 3, 1, 2, 2, 2, 1, 1, 1, 1, 0, 0]
}

test "a kit misses only what it hasn't been given" {
  var kit = Kit(:saddle, 0)
  kit.add(build(:screw))
  expect kit.missing == [:pad, :screw]
}

test "a bicycle is known by the serial number of its frame" {
  expect build(:bicycle, serial: 3).serial == 7
  expect build(:ride, serial: 3).serial == 7
  expect build(:wheel, serial: 3).serial == 3
}
