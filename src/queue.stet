// The order in which panels get glaze batches and pieces.
import ./breakage
import ./panel { Lot, Panel, Status }
import ./state { State }

pub data Queued { id: Text, panel: Panel, is_held_up: Bool = false }

spec fn is_by_date(queue: [Queued]) -> Bool {
  every later in 0..queue.size {
    every earlier in 0..later {
      queue[earlier].panel.deadline() <= queue[later].panel.deadline()
    }
  }
}

// Returns the panels that lack pieces, by date, and then with the nearest to completion first. A
// tie goes to the older one. Those that are held up for want of a glaze batch or its tiles come
// after the rest of their date.
pub fn in_order(state: State) -> List<Queued> {
  claim every queued in result { state.is_open(queued.id) }
  claim is_by_date(result)

  var ranked = List<((Int, Int), Queued)>()
  for (id, panel) in take state.panels
      .all_with_key(it => it.status, Status.cutting.name)
      .to_list() {
    invariant every entry in ranked { state.is_open(entry.1.id) }
    invariant every entry in ranked { entry.0.0 == entry.1.panel.deadline() }

    ranked.push(((panel.deadline(), panel.missing()), Queued { id, panel }))
  }

  ranked.sort_by(entry => entry.0)
  spec sorted = ranked
  prove every later in 0..sorted.size {
    every earlier in 0..later { sorted[earlier].0.0 <= sorted[later].0.0 }
  }

  coming = pieces_coming(state)
  var promised = Map<Lot, Int>(), ordered = List<Queued>(), held_up = List<Queued>()
  for at, (_, queued) in take ranked {
    invariant is_by_date(ordered)
    invariant at > 0 or (ordered.is_empty() and held_up.is_empty())
    invariant every done in ordered { done.panel.deadline() <= sorted[at - 1].0.0 }
    invariant every done in held_up { done.panel.deadline() == sorted[at - 1].0.0 }

    if held_up.first() is some(first) and first.panel.deadline() < queued.panel.deadline() {
      // Even a panel that's held up gets pieces before any later date does.
      for earlier in held_up { add_lacking(edit promised, earlier.panel) }
      ordered.append(replace(edit held_up, []))
    }

    if last_pieces_for(state, queued.panel, coming, promised) is some(share) {
      for (lot, pieces) in share { promised.get_or_insert(lot, 0) += pieces }
      ordered.push(queued)
    } else {
      held_up.push(Queued { ..queued, is_held_up: true })
    }
  }

  ordered.append(held_up)
  ordered
}

// Adds the pieces that a panel lacks in the colors that have a glaze batch.
pub fn add_lacking(edit totals: Map<Lot, Int>, panel: Panel) {
  for kind, line in panel.lines {
    if line.missing() == 0 { continue }
    totals.get_or_insert(panel.lot_for(kind) else continue, 0) += line.missing()
  }
}

// Returns the pieces that a panel counts on from glaze batches that have run out, or none if it's
// held up. Leftovers count, since a count turns expected pieces into those before they're shared.
fn last_pieces_for(
  state: State,
  panel: Panel,
  coming: Map<Lot, Int>,
  promised: Map<Lot, Int>,
) -> List<(Lot, Int)>? {
  var share = List<(Lot, Int)>()
  for kind, line in panel.lines {
    if line.missing() == 0 { continue }
    lot = try panel.lot_for(kind)
    if state.glaze(lot.glaze).tiles > 0 { continue }

    last_pieces = (state.leftovers.get(lot) else 0) + (coming.get(lot) else 0)
    if line.missing() > last_pieces - (promised.get(lot) else 0) { return none }
    share.push((lot, line.missing()))
  }

  share
}

// Returns the good pieces that are expected from the batches that haven't been counted yet.
pub fn pieces_coming(state: State) -> Map<Lot, Int> {
  var coming = Map<Lot, Int>()
  for batch in state.batches.all_by(it => it.uncounted).values() {
    coming.get_or_insert(batch.lot, 0) += breakage.expected_good(
      batch.pieces(),
      batch.expected_breakage,
    )
  }

  coming
}

// Returns how many of a panel's missing pieces are on the way, and takes those out of `coming`.
// Call it for each panel in the queue's order.
pub fn take_coming(edit coming: Map<Lot, Int>, lot: Lot, missing: Size) -> Int {
  edit expected = coming.get(lot) else return 0
  covered = min(expected, missing)
  expected -= covered
  covered
}
