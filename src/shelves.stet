// Weighs what panels want from each glaze batch against its tiles, and picks one for a new panel.
import ./breakage { Breakage, PiecesPerTile }

// What a tile gives when it's cut into one shape.
pub data Yield { per_tile: PiecesPerTile, breakage: Breakage }

// Yields and numbers of pieces, by shape.
pub type Yields = Map<Text, Yield>
pub type Counts = Map<Text, Int>

// The tiles that it takes to make up a shortfall, which is negative if there are pieces to spare.
fn Yield.tiles_for(self, shortfall: Int) -> Int {
  if shortfall > 0 { breakage.tiles_for(shortfall, @per_tile, @breakage) } else { 0 }
}

// At most how many tiles a new panel saves on a shape that has this shortfall, by using spare
// pieces or by sharing a tile.
fn Yield.most_saved(self, shortfall: Int) -> Int {
  if shortfall > 0 { 1 } else { @tiles_for(-shortfall) }
}

// One glaze batch, and what's been promised from it.
pub type Shelf {
  pub readonly glaze: Text,
  pub readonly tiles: Int,
  pub readonly tiles_needed: Int = 0,
  shortfalls: Counts = Map(),
  most_saved: Int = 0,  // over all of the shapes
}

pub fn Shelf.new(glaze: Str, tiles: Int) -> Shelf { Shelf { glaze, tiles } }

pub fn Shelf.spare_tiles(self) -> Int { @tiles - @tiles_needed }

// Records pieces that a panel wants, or with a negative number, pieces that needn't be cut.
pub fn Shelf.add_demand(edit self, shape: Str, pieces: Int, yields: Yields) {
  edit shortfall = @shortfalls.get_or_insert(shape, 0)
  cut = yields[shape]
  @tiles_needed += cut.tiles_for(shortfall + pieces) - cut.tiles_for(shortfall)
  @most_saved += cut.most_saved(shortfall + pieces) - cut.most_saved(shortfall)
  shortfall += pieces
}

// Returns how many of these pieces would have to be cut, or none if the tiles wouldn't last.
fn Shelf.pieces_to_cut(self, wanted: Counts, yields: Yields) -> Int? {
  var pieces = 0, tiles = 0
  for shape, count in wanted {
    shortfall = @shortfalls.get(shape) else 0
    pieces += max(shortfall + count, 0) - max(shortfall, 0)
    tiles += yields[shape].tiles_for(shortfall + count) - yields[shape].tiles_for(shortfall)
    if pieces > 0 and tiles > @spare_tiles() { return none }
  }

  pieces
}

// Returns the position of the glaze batch that can supply all of a panel's color with the least
// cutting. A tie goes to the one with the most spare tiles, which is least likely to run out.
pub fn choose(shelves: [Shelf], wanted: Counts, yields: Yields) -> Int? {
  var offers = List<(Int, Int, Int)>()
  from_scratch = wanted.map((shape, count) => yields[shape].tiles_for(count)).sum()
  for at, shelf in shelves {
    // This only saves time. Years of old glaze batches are tried for every panel that's waiting.
    if from_scratch - shelf.most_saved > max(shelf.spare_tiles(), 0) { continue }

    pieces = shelf.pieces_to_cut(wanted, yields) else continue
    offers.push((pieces, -shelf.spare_tiles(), at))
  }

  (_, _, at) = try offers.min()
  at
}
