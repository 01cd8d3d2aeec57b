// Decides what a cutter cuts next, and how much of it.
import ./breakage
import ./history
import ./panel { Lot }
import ./queue
import ./state { Batch, State, Trades }

// Pieces that a panel lacks, and that no batch is expected to bring.
data Gap { lot: Lot, pieces: Size }

// Returns the widest gap that this cutter can fill, in the first panel that has one.
fn most_needed(state: State, skills: [Text]) -> Gap? {
  claim if result is some(gap) { skills.has(gap.lot.shape) }
  claim if result is some(gap) {
    gap.pieces > 0 and (state.glazes.row(gap.lot.glaze)?.tiles else 0) > 0
  }

  var coming = queue.pieces_coming(state)
  for queued in queue.in_order(state) {
    var widest: Gap? = none
    for kind, line in queued.panel.lines {
      lot = queued.panel.lot_for(kind) else continue
      pieces = line.missing() - queue.take_coming(edit coming, lot, line.missing())
      if pieces > (widest?.pieces else 0)
          and skills.has(lot.shape)
          and state.glaze(lot.glaze).tiles > 0 {
        widest = Gap { lot, pieces }
      }
    }

    if widest is not none { return widest }
  }

  none
}

// Returns none if nothing that the cutter can cut is both needed and in stock.
pub fn next_batch(state: State, cutter: Str, trades: Trades, now: Moment) -> Batch? {
  claim if result is some(batch) {
    batch.cutter == cutter and trades.skills.any(skill => skill == batch.lot.shape)
  }

  // A batch is never empty, and is over the cutter's limit only if one tile is.
  claim if result is some(batch) {
    1 <= batch.tiles <= (state.glazes.row(batch.lot.glaze)?.tiles else 0)
      and (batch.tiles == 1 or batch.tiles * batch.pieces_per_tile <= trades.max_batch_pieces)
  }

  Gap { lot, pieces } = try most_needed(state, trades.skills)
  shape = state.shape(lot.shape)
  expected_breakage =
    history.cutter_breakage(state, cutter, lot.shape, trades.starting_breakage_percent)
  wanted = breakage.tiles_for(pieces, shape.pieces_per_tile, expected_breakage)

  // A tile can't be shared, so a batch has one even if that's over the cutter's limit.
  allowed = max(trades.max_batch_pieces / shape.pieces_per_tile, 1)
  Batch {
    cutter,
    lot,
    tiles: min(min(wanted, allowed), state.glaze(lot.glaze).tiles),
    pieces_per_tile: shape.pieces_per_tile,
    expected_breakage,
    rate: shape.rate,
    claimed_at: now,
  }
}
