fn percents(working: Int, short: Int, unasked: Int, paused: Int) -> List<Int> {
  shares = shares_of(Times { working, short, unasked, paused }) else return []
  [shares.working, shares.short, shares.unasked, shares.paused]
}

expect percents(0, 0, 0, 0) == []
expect percents(0, 0, 0, 7200) == [0, 0, 0, 100]
expect percents(1, 1, 1, 0) == [34, 33, 33, 0]
expect percents(106, 207, 687, 0) == [10, 21, 69, 0]
expect percents(1, 7199, 0, 0) == [0, 100, 0, 0]

test "shares add to 100, and each is less than a point out" (a: u16, b: u16, c: u16, d: u16) {
  counts = [Int(a), Int(b), Int(c), Int(d)].map(n => n % 1801)
  shown = percents(counts[0], counts[1], counts[2], counts[3])
  expect shown.sum() == if counts.sum() == 0 { 0 } else { 100 }
  for i, percent in shown {
    expect (percent * counts.sum() - counts[i] * 100).abs() < counts.sum()
  }
}

test "a part of a shortage is rounded, but never to more than the whole, nor all of it to less" {
  rounded_down = Times { working: 107, short: 206, unasked: 687 }
  expect [0, 154, 155, 205, 206].map(ticks => share_of_short(rounded_down, ticks) else -1)
    == [0, 15, 16, 20, 20]
  expect share_of_short(Times { working: 103, short: 204, unasked: 693 }, 204) == 21
  expect share_of_short(Times {}, 0) is none
}
