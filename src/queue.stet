// The order in which panels get glaze batches and pieces.
import ./panel { Panel, Status }
import ./state { State }

pub data Queued { id: Text, panel: Panel }

// Returns the panels that lack pieces, with the nearest to completion first. A tie goes to the
// older one. Those that can't be finished from the tiles at hand come after all that can.
pub fn in_order(state: State) -> List<Queued> {
  var ranked = state.panels.all_with_key(it => it.status, Status.cutting.name).map(row => {
    panel = row.value()
    ((is_held_up(state, panel), panel.missing()), Queued { id: row.key(), panel })
  })

  ranked.sort_by(entry => entry.0)

  var queue = List<Queued>()
  for (_, queued) in take ranked { queue.push(queued) }
  queue
}

fn is_held_up(state: State, panel: Panel) -> Bool {
  panel.lines.any((kind, line) => {
    if line.missing() == 0 { return false }
    glaze = panel.glazes.get(kind.color) else return true
    state.glaze(glaze).tiles == 0
  })
}
