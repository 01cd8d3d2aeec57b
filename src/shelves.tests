import random { Rng }
import sim
import tasks

// A tile should give two good stars.
fn yields() -> Yields {
  Map.of_pairs([("star", Yield { per_tile: 4, breakage: 50 })])
}

fn stars(count: Int) -> Counts { Map.of_pairs([("star", count)]) }

fn shelf(tiles: Int, promised: Int = 0, leftovers: Int = 0) -> Shelf {
  var made = Shelf("green-1", tiles)
  made.add_demand("star", promised, yields())
  made.add_demand("star", -leftovers, yields())
  made
}

test "a glaze batch has to cover the whole color, after breakage and earlier promises" {
  expect choose([shelf(10)], stars(20), yields()) == 0
  expect choose([shelf(10), shelf(10)], stars(21), yields()) is none
  expect choose([shelf(10, promised: 3)], stars(17), yields()) == 0
  expect choose([shelf(10, promised: 3)], stars(18), yields()) is none
  expect choose([], stars(1), yields()) is none
}

test "leftovers are used before new tiles" {
  expect choose([shelf(500), shelf(8, leftovers: 4)], stars(20), yields()) == 1
  expect choose([shelf(500), shelf(0, leftovers: 20)], stars(20), yields()) == 1
  expect choose([shelf(500), shelf(0, leftovers: 19)], stars(20), yields()) == 0
}

test "a tie goes to the most spare tiles, and then to the first" {
  expect choose([shelf(50, promised: 60), shelf(30), shelf(30)], stars(20), yields()) == 1
}

// What's been asked of a glaze batch, as plain numbers. A negative shortfall is pieces to spare.
data Stock { tiles: Int, shortfalls: Counts }

fn Stock.shelf(self, yields: Yields) -> Shelf {
  var made = Shelf("green-1", @tiles)
  for shape, pieces in @shortfalls { made.add_demand(shape, pieces, yields) }
  made
}

// Adds up the pieces and tiles to cut, a tile at a time, if these pieces were wanted too.
fn Stock.work(self, wanted: Counts, yields: Yields) -> (Int, Int) {
  var all_pieces = 0, all_tiles = 0
  for shape, cut in yields {
    pieces = max((@shortfalls.get(shape) else 0) + (wanted.get(shape) else 0), 0)
    var tiles = 0
    while tiles * cut.per_tile * (100 - cut.breakage) < pieces * 100 { tiles += 1 }
    all_pieces += pieces
    all_tiles += tiles
  }

  (all_pieces, all_tiles)
}

// This is `choose` with no shortcuts or running totals.
fn choose_plainly(stocks: [Stock], wanted: Counts, yields: Yields) -> Int? {
  var offers = List<(Int, Int, Int)>()
  for at, stock in stocks {
    (before, after) = (stock.work(Map(), yields), stock.work(wanted, yields))
    if after.0 == before.0 or after.1 <= stock.tiles {
      offers.push((after.0 - before.0, before.1 - stock.tiles, at))
    }
  }

  offers.min()?.2
}

fn expect_plain_choice(stocks: [Stock], wanted: Counts, yields: Yields) {
  expect choose(stocks.map(stock => stock.shelf(yields)), wanted, yields)
    == choose_plainly(stocks, wanted, yields)
}

test "the shortcut never skips a glaze batch that would do" {
  for tiles in 0..8 {
    for promised in 0..8 {
      for leftovers in 0..12 {
        for count in 1..12 {
          stock = Stock { tiles, shortfalls: stars(promised - leftovers) }
          expect choose([shelf(tiles, promised, leftovers)], stars(count), yields())
            == choose_plainly([stock], stars(count), yields())
        }
      }
    }
  }
}

fn any_counts(edit rng: Rng, yields: Yields, low: Int, high: Int) -> Counts {
  shapes = rng.sample(yields.keys(), rng.between(1, yields.size))
  Map.of(shapes, shape => (shape, rng.between(low, high)))
}

test "with many shapes and yields, the choice is the plain one, right at the edge" (seed: u64) {
  var rng = random.new(seed), mixed: Yields = Map()
  for shape in ["star", "kite", "square", "strip", "almond"] {
    mixed[shape] = Yield { per_tile: rng.between(1, 12), breakage: rng.between(0, 90) }
  }

  wanted = any_counts(edit rng, mixed, 1, 30)
  stocks = List.filled_by(6, _ => {
    shortfalls = any_counts(edit rng, mixed, -30, 30)
    just_enough = Stock { tiles: 0, shortfalls }.work(wanted, mixed).1
    Stock { tiles: max(just_enough + rng.between(-2, 1), 0), shortfalls }
  })

  for stock in stocks { expect_plain_choice([stock], wanted, mixed) }
  expect_plain_choice(stocks, wanted, mixed)
}

// A workshop can have 500 panels waiting, and 10,000 glaze batches.
test "a full queue is tried against years of used-up glaze batches within a change's time" {
  shapes = List.filled_by(200, i => "shape-{i}")
  alike: Yields = Map.of(shapes, shape => (shape, Yield { per_tile: 20, breakage: 10 }))
  wanted: Counts = Map.of(shapes, shape => (shape, 10))
  used_up = Stock { tiles: 0, shortfalls: Map.of(shapes, shape => (shape, -9)) }
  shelves = List.filled(10_000, used_up.shelf(alike))
  chosen = tasks.isolated(limits: tasks.Limits { cpu: :total(2s) }, () => {
    List.filled_by(500, _ => choose(shelves, wanted, alike))
  })

  expect chosen.all(at => at is none)
}

// These have a few tiles at most, and leftovers that are often enough for one shape but not
// another. A twentieth of a full queue gets a twentieth of the time.
test "whatever old glaze batches have left over, a panel's choice is quick and right" (
  seed: sim.Seed,
) {
  var rng = random.new(u64(seed)), mixed: Yields = Map()
  for i in 0..rng.between(100, 200) {
    mixed["shape-{i}"] = Yield { per_tile: rng.between(1, 12), breakage: rng.between(0, 30) }
  }

  wanted = Map.of(mixed.keys(), shape => (shape, rng.between(1, 60)))
  stocks = List.filled_by(20, _ => {
    Stock { tiles: rng.between(0, 3), shortfalls: any_counts(edit rng, mixed, -100, -1) }
  })

  old_shelves = stocks.map(stock => stock.shelf(mixed))
  shelves = List.filled_by(10_000, at => old_shelves[at % old_shelves.size])
  chosen = tasks.isolated(limits: tasks.Limits { cpu: :total(100ms) }, () => {
    List.filled_by(25, _ => choose(shelves, wanted, mixed))
  })

  expect chosen.last() == some(choose_plainly(stocks, wanted, mixed))
}
