// The order in which panels get glaze batches and pieces.
import ./breakage
import ./panel { Lot, Panel, Status }
import ./state { State }

pub data Queued { id: Text, panel: Panel }

// Returns the panels that lack pieces, with the nearest to completion first. A tie goes to the
// older one. Those that can't be finished from the tiles at hand come after all that can.
pub fn in_order(state: State) -> List<Queued> {
  claim every queued in result { state.is_open(queued.id) }

  coming = pieces_coming(state)
  var ranked = List<((Bool, Int), Queued)>()
  for (id, panel) in take state.panels
      .all_with_key(it => it.status, Status.cutting.name)
      .to_list() {
    invariant every entry in ranked { state.is_open(entry.1.id) }

    ranked.push(((is_held_up(state, panel, coming), panel.missing()), Queued { id, panel }))
  }

  ranked.sort_by(entry => entry.0)

  var queue = List<Queued>()
  for (_, queued) in take ranked { queue.push(queued) }
  queue
}

fn is_held_up(state: State, panel: Panel, coming: Map<Lot, Int>) -> Bool {
  panel.lines.any((kind, line) => {
    if line.missing() == 0 { return false }
    lot = panel.lot_for(kind) else return true
    state.glaze(lot.glaze).tiles == 0 and line.missing() > (coming.get(lot) else 0)
  })
}

// Returns the good pieces that are expected from the batches that haven't been counted yet.
pub fn pieces_coming(state: State) -> Map<Lot, Int> {
  var coming = Map<Lot, Int>()
  for batch in state.batches.all_by(it => it.uncounted).values() {
    coming.get_or_insert(batch.lot, 0) += breakage.expected_good(
      batch.pieces(),
      batch.expected_breakage,
    )
  }

  coming
}
