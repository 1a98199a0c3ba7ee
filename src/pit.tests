test "the level is what's stored, in whole millimeters" {
  var pit = Pit.new()
  pit.exchange(1_000, 0)
  pit.exchange(0, 401)
  expect (pit.stored, pit.level()) == (599, 2)
}

test "a pit overflows only past its weir, and each spill is counted once" {
  var pit = Pit.new()
  pit.exchange(1_000_000, 0)
  expect pit.level() == 5_000 and not pit.is_spilling

  for (inflow, pumped) in [(30, 10), (5, 0), (10, 10), (1, 0)] { pit.exchange(inflow, pumped) }

  expect (pit.overflowed, pit.spill_count, pit.spill_seconds) == (26, 2, 3)
}

test "a pit of any area is full at 5,000 mm, and spills the next liter" (area: Area) {
  var pit = Pit.new(area)
  pit.exchange(5_000 * area - 1, 0)
  expect pit.level() == 4_999

  pit.exchange(1, 0)
  expect pit.level() == 5_000 and not pit.is_spilling

  pit.exchange(1, 0)
  expect (pit.stored, pit.overflowed) == (5_000 * area, 1)
}
