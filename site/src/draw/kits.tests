import ../rules/kit { build }

test "each piece that a kit is given fills one slot of its kind" {
  var kit = Kit(:saddle, 0)
  expect [0, 1, 2].map(slot => is_filled(kit, slot)) == [false, false, false]
  kit.add(build(:screw))
  expect [0, 1, 2].map(slot => is_filled(kit, slot)) == [false, true, false]
  kit.add(build(:pad))
  expect [0, 1, 2].map(slot => is_filled(kit, slot)) == [true, true, false]
}
