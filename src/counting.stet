// A checker counts a batch's good pieces, which earn their cutter pay, and go to panels or stay
// as leftovers.
import error
import ./planning
import ./state { Batch, Count, Glaze, State }

fn check_fits(batch: Batch, count: Count) {
  error.check(
    count.unused_tiles <= batch.tiles,
    "That's more tiles than the cutter was given.",
    code: "too_many_tiles",
  )

  error.check(
    count.good <= (batch.tiles - count.unused_tiles) * batch.pieces_per_tile,
    "That's more pieces than the tiles could give.",
    code: "too_many_pieces",
  )
}

pub fn record(edit state: State, id: Str, count: Count) {
  batch = error.found(state.batches.get(id))
  if batch.cutter == count.checker { fail error.forbidden(code: "own_batch") }
  if batch.count is not none {
    fail error.conflict("That batch has been counted.", code: "already_counted")
  }

  check_fits(batch, count)
  state.batches.put(id, Batch { ..batch, count })

  var ledger = state.ledger(batch.cutter)
  ledger.pieces += count.good
  ledger.earned += count.good * batch.rate
  state.ledgers.put(batch.cutter, ledger)

  glaze = state.glaze(batch.lot.glaze)
  state.glazes.put(batch.lot.glaze, Glaze { ..glaze, tiles: glaze.tiles + count.unused_tiles })
  if count.good > 0 {
    state.leftovers.put(batch.lot, (state.leftovers.get(batch.lot) else 0) + count.good)
  }

  planning.settle(edit state)
}
