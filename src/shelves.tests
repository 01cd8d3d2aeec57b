// A tile should give two good stars.
fn yields() -> Yields {
  Map.of_pairs([("star", Yield { per_tile: 4, breakage: 50 })])
}

fn stars(count: Int) -> Counts { Map.of_pairs([("star", count)]) }

fn shelf(tiles: Int, promised: Int = 0, leftovers: Int = 0) -> Shelf {
  var made = Shelf("green-1", tiles)
  made.add_demand("star", promised, yields())
  made.add_demand("star", -leftovers, yields())
  made
}

test "a glaze batch has to cover the whole color, after breakage and earlier promises" {
  expect choose([shelf(10)], stars(20), yields()) == 0
  expect choose([shelf(10), shelf(10)], stars(21), yields()) is none
  expect choose([shelf(10, promised: 3)], stars(17), yields()) == 0
  expect choose([shelf(10, promised: 3)], stars(18), yields()) is none
  expect choose([], stars(1), yields()) is none
}

test "leftovers are used before new tiles" {
  expect choose([shelf(500), shelf(8, leftovers: 4)], stars(20), yields()) == 1
  expect choose([shelf(500), shelf(0, leftovers: 20)], stars(20), yields()) == 1
  expect choose([shelf(500), shelf(0, leftovers: 19)], stars(20), yields()) == 0
}

test "a tie goes to the most spare tiles, and then to the first" {
  expect choose([shelf(50, promised: 60), shelf(30), shelf(30)], stars(20), yields()) == 1
}

test "the shortcut never skips a glaze batch that would do" {
  for tiles in 0..8 {
    for promised in 0..8 {
      for leftovers in 0..12 {
        for count in 1..12 {
          only = shelf(tiles, promised, leftovers)
          expect (choose([only], stars(count), yields()) is none)
            == (only.pieces_to_cut(stars(count), yields()) is none)
        }
      }
    }
  }
}
