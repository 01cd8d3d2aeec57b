fn pieces(shape: Str, repeats: Quantity) -> Part {
  Part { kit: Map.of_pairs([(Kind { color: "green", shape }, 1)]), repeats }
}

test "repeats multiply through the levels, and add up across them" {
  rosette = expand([pieces("star", 1), pieces("kite", 8)])
  row = expand([Part { kit: rosette, repeats: 3 }, pieces("kite", 2)])
  expect expand([Part { kit: row, repeats: 2 }]) == expand([pieces("star", 6), pieces("kite", 52)])
}

test "a kit has up to a million pieces of a kind" {
  thousand = expand([pieces("star", 1_000)])
  expect expand([Part { kit: thousand, repeats: 1_000 }]).values() == [1_000_000]
  expect expand([Part { kit: thousand, repeats: 1_000 }, pieces("star", 1)]) fails :too_many_pieces
}

test "a kit has up to 200 kinds" {
  expect expand(List.filled_by(200, i => pieces("s{i}", 1))).size == 200
  expect expand(List.filled_by(201, i => pieces("s{i}", 1))) fails :too_many_kinds
}
