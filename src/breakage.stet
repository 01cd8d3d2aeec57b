// How much breakage to allow for, and how many tiles it takes to end up with enough good pieces.

// The share of pieces that break, in percent.
pub type Breakage = Int where 0 <= it <= 90

pub type PiecesPerTile = Int where 1 <= it <= 1_000

// What's assumed of a cutter, or of the workshop, when nothing else is known.
pub const usual_start: Breakage = 10

// Older batches are left out, so that an apprentice who improves stops getting oversized ones.
pub const remembered_batches = 10

// The starting figure weighs as much as this many pieces, so one unlucky tile doesn't swing it.
const starting_weight = 100

pub data Tally { broken: Size, good: Size }

// Rounds up, since a spare piece is cheaper than another batch. It stops at 90%, or a run of
// ruined batches would call for tiles without end.
pub fn estimate(start: Breakage, recent: [Tally]) -> Breakage {
  broken: Int = recent.sum(tally => tally.broken)
  cut = broken + recent.sum(tally => tally.good)
  min((100 * broken + start * starting_weight).ceil_div(cut + starting_weight), 90)
}

pub fn expected_good(pieces: Size, breakage: Breakage) -> Size { pieces * (100 - breakage) / 100 }

// The fewest whole tiles that should give `wanted` good pieces.
pub fn tiles_for(wanted: Size, per_tile: PiecesPerTile, breakage: Breakage) -> Size {
  claim result * per_tile * (100 - breakage) >= wanted * 100
  claim (result - 1) * per_tile * (100 - breakage) < wanted * 100

  (wanted * 100).ceil_div(per_tile * (100 - breakage))
}
