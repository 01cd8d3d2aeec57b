// A checker counts a batch's good pieces, which earn their cutter pay, and go to panels or stay
// as leftovers.
import error
import ./kits { Kind }
import ./panel { Lot, Status }
import ./planning
import ./queue
import ./state { Batch, Count, Glaze, State }

fn check_fits(batch: Batch, count: Count) {
  error.check(
    count.unused_tiles <= batch.tiles,
    "That's more tiles than the cutter was given.",
    code: "too_many_tiles",
  )

  error.check(
    count.good <= (batch.tiles - count.unused_tiles) * batch.pieces_per_tile,
    "That's more pieces than the tiles could give.",
    code: "too_many_pieces",
  )
}

pub fn record(edit state: State, id: Str, count: Count) {
  batch = error.found(state.batches.get(id))
  if batch.count is not none {
    fail error.conflict("That batch has been counted.", code: "already_counted")
  }

  apply(edit state, id, count)
}

pub fn correct(edit state: State, id: Str, count: Count) {
  batch = error.found(state.batches.get(id))
  if batch.count is none {
    fail error.conflict("That batch hasn't been counted.", code: "not_counted")
  }

  apply(edit state, id, count)
}

// Moves pay, tiles and pieces by the difference between this count and the batch's last, if any.
fn apply(edit state: State, id: Str, count: Count) {
  batch = error.found(state.batches.get(id))
  if batch.cutter == count.checker { fail error.forbidden(code: "own_batch") }
  check_fits(batch, count)
  glaze = state.glaze(batch.lot.glaze)
  stocktakes_before = batch.count?.stocktakes_before else glaze.stocktakes
  state.batches.put(id, Batch { ..batch, count: Count { ..count, stocktakes_before } })

  gain = count.good - batch.accepted()
  var ledger = state.ledger(batch.cutter)
  ledger.pieces += gain
  ledger.earned += count.good * batch.rate - batch.accepted() * batch.rate
  state.ledgers.put(batch.cutter, ledger)

  // A stocktake since the first count has already found whatever tiles came back.
  if glaze.stocktakes == stocktakes_before {
    tiles = Size.of(glaze.tiles + count.unused_tiles - (batch.count?.unused_tiles else 0))
      else fail error.conflict("Those tiles are no longer on the shelf.", code: "tiles_in_use")
    state.glazes.put(batch.lot.glaze, Glaze { ..glaze, tiles })
  }

  if gain < 0 { free_up(edit state, batch.lot, -gain) }
  left = Size.of((state.leftovers.get(batch.lot) else 0) + gain) else fail error.conflict(
    "Those pieces have gone to a setter, or been written off.",
    code: "pieces_in_use",
  )
  if left == 0 { state.leftovers.remove(batch.lot) } else { state.leftovers.put(batch.lot, left) }

  planning.settle(edit state)
}

// Takes pieces back from panels until there are `wanted` leftovers, or only setters have any. It
// starts at the back of the queue, and comes to the panels that are on offer last, from the latest
// date and then the newest.
fn free_up(edit state: State, lot: Lot, wanted: Int) {
  claim state.only_moves_pieces(old state)
  claim state.new_glazes_match(old state)

  kind = Kind { color: state.glaze(lot.glaze).color, shape: lot.shape }
  var offered = state.panels.all_with_key(it => it.status, Status.offered.name).keys()
  offered.sort_by_int(
    id => state.panels.read(id, panel => panel.deadline()) else panic("it's listed")
  )
  for id in (offered + queue.in_order(state).map(queued => queued.id)).reversed() {
    lacking = wanted - (state.leftovers.get(lot) else 0)
    if lacking <= 0 { return }

    var panel = state.panel(id)
    line = panel.lines.get(kind) else continue
    if panel.lot_for(kind) != lot or line.reserved == 0 { continue }
    panel.release(kind, min(line.reserved, lacking), edit state.leftovers)
    state.panels.put(id, panel)
  }
}
