// Weighs what panels want from each glaze batch against its tiles, and picks one for a new panel.
import ./breakage { Breakage, PiecesPerTile }

// What a tile gives when it's cut into one shape.
pub data Yield { per_tile: PiecesPerTile, breakage: Breakage }

// Yields and numbers of pieces, by shape.
pub type Yields = Map<Text, Yield>
pub type Counts = Map<Text, Int>

// The tiles that it takes to make up a shortfall, which is negative if there are pieces to spare.
fn Yield.tiles_for(self, shortfall: Int) -> Int {
  if shortfall > 0 { breakage.tiles_for(shortfall, @per_tile, @breakage) } else { 0 }
}

// At most how many tiles a new panel saves on a shape that has this shortfall, by using spare
// pieces or by sharing a tile.
fn Yield.most_saved(self, shortfall: Int) -> Int {
  if shortfall > 0 { 1 } else { @tiles_for(-shortfall) }
}

// Shapes are looked up millions of times in a full queue, and a number is quicker than a name.
fn position_of(shape: Str, yields: Yields) -> Int {
  yields.position(shape) else panic("each shape that's wanted has a yield")
}

// One glaze batch, and what's been promised from it.
pub type Shelf {
  pub readonly glaze: Text,
  pub readonly tiles: Int,
  pub readonly tiles_needed: Int = 0,
  shortfalls: Map<Int, Int> = Map(),  // by the shape's position in the Yields
  most_saved: Int = 0,                // over all of the shapes
}

pub fn Shelf.new(glaze: Str, tiles: Int) -> Shelf { Shelf { glaze, tiles } }

pub fn Shelf.spare_tiles(self) -> Int { @tiles - @tiles_needed }

// Records pieces that a panel wants, or with a negative number, pieces that needn't be cut.
pub fn Shelf.add_demand(edit self, shape: Str, pieces: Int, yields: Yields) {
  position = position_of(shape, yields)
  edit shortfall = @shortfalls.get_or_insert(position, 0)
  cut = yields[shape]
  @tiles_needed += cut.tiles_for(shortfall + pieces) - cut.tiles_for(shortfall)
  @most_saved += cut.most_saved(shortfall + pieces) - cut.most_saved(shortfall)
  shortfall += pieces

  // A shelf whose promises have been taken off is then as quick to try as a new one.
  if shortfall == 0 { _ = @shortfalls.swap_remove(position) }
}

// The cutting that a panel adds to a glaze batch's work.
data Cutting { pieces: Int, tiles: Int }

// A panel's pieces of one shape, and what they take when nothing is spare or shared.
data Want { cut: Yield, alone: Cutting }

// A panel's pieces of one color. The shapes are keyed as a Shelf's are.
data Order { wants: Map<Int, Want>, alone: Cutting }

fn Order.new(wanted: Counts, yields: Yields) -> Order {
  var order = Order { wants: Map(), alone: Cutting { pieces: 0, tiles: 0 } }
  for shape, pieces in wanted {
    cut = yields[shape]
    alone = Cutting { pieces, tiles: cut.tiles_for(pieces) }
    order.wants[position_of(shape, yields)] = Want { cut, alone }
    order.alone.pieces += alone.pieces
    order.alone.tiles += alone.tiles
  }

  order
}

// Takes off what's saved on one shape, where the glaze batch already has this shortfall.
fn Cutting.save(edit self, want: Want, shortfall: Int) {
  in_all = shortfall + want.alone.pieces
  @pieces -= want.alone.pieces - (max(in_all, 0) - max(shortfall, 0))
  @tiles -= want.alone.tiles - (want.cut.tiles_for(in_all) - want.cut.tiles_for(shortfall))
}

// Returns none if the glaze batch hasn't enough spare tiles. Years of old ones are tried for every
// panel that's waiting, so this looks at as few shapes as it can.
fn Shelf.cutting_for(self, order: Order) -> Cutting? {
  spare = max(@spare_tiles(), 0)
  if order.alone.tiles - @most_saved > spare { return none }

  var cutting = order.alone
  if @shortfalls.size < min(order.wants.size, spare) {
    // Little has been asked of this one, and only those shapes make a difference.
    for shape, shortfall in @shortfalls {
      cutting.save(order.wants.get(shape) else continue, shortfall)
    }
  } else {
    // One that's nearly used up runs short in the first few shapes.
    var tiles_for_the_rest = order.alone.tiles
    for shape, want in order.wants {
      if @shortfalls.get(shape) is some(shortfall) { cutting.save(want, shortfall) }
      tiles_for_the_rest -= want.alone.tiles
      if cutting.tiles - tiles_for_the_rest > spare { return none }
    }
  }

  if cutting.pieces > 0 and cutting.tiles > @spare_tiles() { none } else { cutting }
}

// Returns the position of the glaze batch that can supply all of a panel's color with the least
// cutting. A tie goes to the one with the most spare tiles, which is least likely to run out.
pub fn choose(shelves: [Shelf], wanted: Counts, yields: Yields) -> Int? {
  order = Order(wanted, yields)
  var best: (Int, Int, Int)? = none
  for at, shelf in shelves {
    cutting = shelf.cutting_for(order) else continue
    offer = (cutting.pieces, -shelf.spare_tiles(), at)
    if best is not some(so_far) or offer < so_far { best = offer }
  }

  best?.2
}
