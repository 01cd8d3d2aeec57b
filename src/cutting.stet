// Decides what a cutter cuts next, and how much of it.
import ./breakage
import ./history
import ./panel { Lot }
import ./planning
import ./queue
import ./shelves { Shelf, Yields }
import ./state { Batch, State, Trades }

// Pieces that a panel lacks, and that no batch is expected to bring.
data Gap { lot: Lot, pieces: Size }

// What the dates so far need from each glaze batch, weighed as tile needs are. Their gaps say it
// all, since a piece that a panel lacks is never left over.
type Needs { yields: Yields = Map(), shelves: Map<Text, Shelf> = Map() }

fn Needs.add(edit self, state: State, gap: Gap) {
  Lot { glaze, shape } = gap.lot
  _ = @yields.get_or_insert_by(shape, () => planning.workshop_yield(state, shape))
  edit shelf = @shelves.get_or_insert_by(glaze, () => Shelf(glaze, state.glaze(glaze).tiles))
  shelf.add_demand(shape, gap.pieces, @yields)
}

fn Needs.tiles_from(self, glaze: Str) -> Size { @shelves.get(glaze)?.tiles_needed else 0 }

// Returns the widest gap that this cutter can fill, in the first panel that has one, and the tiles
// that earlier dates leave for it.
fn most_needed(state: State, skills: [Text]) -> (Gap, Int)? {
  claim if result is some((gap, _)) { skills.has(gap.lot.shape) }
  claim if result is some((gap, tiles)) {
    gap.pieces > 0 and 0 < tiles <= (state.glazes.row(gap.lot.glaze)?.tiles else 0)
  }

  var coming = queue.pieces_coming(state), earlier = Needs {}
  waiting = queue.in_order(state)
  for same_date in waiting.chunks_by(queued => queued.panel.deadline()) {
    var passed_over = List<Gap>()
    for queued in same_date {
      var widest: (Gap, Int)? = none
      for kind, line in queued.panel.lines {
        lot = queued.panel.lot_for(kind) else continue
        pieces = line.missing() - queue.take_coming(edit coming, lot, line.missing())
        if pieces > (widest?.0.pieces else 0) and skills.has(lot.shape) {
          tiles = state.glaze(lot.glaze).tiles - earlier.tiles_from(lot.glaze)
          if tiles > 0 { widest = (Gap { lot, pieces }, tiles) }
        }

        if queued.panel.due is not none { passed_over.push(Gap { lot, pieces }) }
      }

      if widest is not none { return widest }
    }

    for gap in passed_over { earlier.add(state, gap) }
  }

  none
}

// Returns none if nothing that the cutter can cut is both needed and in stock.
pub fn next_batch(state: State, cutter: Str, trades: Trades, now: Moment) -> Batch? {
  claim if result is some(batch) {
    batch.cutter == cutter and trades.skills.any(skill => skill == batch.lot.shape)
  }

  // A batch is never empty, and is over the cutter's limit only if one tile is.
  claim if result is some(batch) {
    1 <= batch.tiles <= (state.glazes.row(batch.lot.glaze)?.tiles else 0)
      and (batch.tiles == 1 or batch.tiles * batch.pieces_per_tile <= trades.max_batch_pieces)
  }

  (Gap { lot, pieces }, available) = try most_needed(state, trades.skills)
  shape = state.shape(lot.shape)
  expected_breakage =
    history.cutter_breakage(state, cutter, lot.shape, trades.starting_breakage_percent)
  wanted = breakage.tiles_for(pieces, shape.pieces_per_tile, expected_breakage)

  // A tile can't be shared, so a batch has one even if that's over the cutter's limit.
  allowed = max(trades.max_batch_pieces / shape.pieces_per_tile, 1)
  Batch {
    cutter,
    lot,
    tiles: min(min(wanted, allowed), available),
    pieces_per_tile: shape.pieces_per_tile,
    expected_breakage,
    rate: shape.rate,
    claimed_at: now,
  }
}
