expect tiles_for(90, 1, 10) == 100
expect tiles_for(91, 1, 10) == 102
expect tiles_for(1, 12, 0) == 1
expect tiles_for(0, 12, 50) == 0

test "the estimate moves from the starting figure toward what was counted" {
  expect estimate(10, []) == 10
  expect estimate(10, [Tally { broken: 1, good: 0 }]) == 11
  expect estimate(10, [Tally { broken: 30, good: 70 }]) == 20
  expect estimate(10, [Tally { broken: 0, good: 900 }]) == 1
  expect estimate(0, [Tally { broken: 0, good: 900 }]) == 0
  expect estimate(10, [Tally { broken: 100_000, good: 0 }]) == 90
}

// Otherwise the queue would hand out a second batch for pieces that the first is meant to cover.
test "a batch is expected to cover what it was sized for" (
  wanted: u32,
  per_tile: PiecesPerTile,
  breakage: Breakage,
) {
  expect expected_good(tiles_for(wanted, per_tile, breakage) * per_tile, breakage) >= wanted
}
