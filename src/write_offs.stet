// Pieces that break after they're counted are written off, at no cost to their cutter.
import error
import json { Json }
import server/http { Request, Response, SignedIn, Staff }
import server/verbs { Verbs }
import ./access
import ./kits { Kind, Quantity }
import ./names { Name }
import ./pages { Page, Paging }
import ./panels
import ./planning
import ./state { database, State, WriteOff }

pub fn add_routes(edit router: http.Router<Text>) {
  router.read("GET /write-offs", list)
  router.write("POST /panels/:id/write-off", create)
}

data WriteOffView is Json { panel: Text, shape: Text, glaze: Text, pieces: Int }

fn view(write_off: WriteOff) -> WriteOffView {
  WriteOff { panel, lot, pieces } = write_off
  WriteOffView { panel, shape: lot.shape, glaze: lot.glaze, pieces }
}

fn list(_: Staff<Text>, request: Request, paging: Paging) -> Page<WriteOffView> {
  database.read(request, state => {
    pages.of(state.write_offs.all().page(paging.cursor, paging.limit, (_, row) => view(row)))
  })
}

data Broken is Json { shape: Name, color: Name, pieces: Quantity }

fn create(caller: SignedIn<Text>, request: Request, id: Str, broken: Broken) -> Response {
  database.write(request, caller, (state, tx) => {
    access.permit_handling(error.found(state.panels.get(id)), tx)
    record(edit state, tx.new_id(), id, broken)
    http.json_of(200, panels.look_up(state, id))
  })
}

fn record(edit state: State, id: Str, panel_id: Str, broken: Broken) {
  // Nothing is taken from another panel.
  claim every other: Text {
    if other != panel_id and (old state).panels.row(other) is some(earlier) {
      state.panels.row(other) is some(now) and now.holds_on(earlier)
    }
  }

  // No other setter's panel changes.
  claim every other: Text {
    other == panel_id
      or (old state).is_open(other)
      or identical(state.panels.row(other), (old state).panels.row(other))
  }

  var panel = error.found(state.panels.get(panel_id))
  kind = Kind { color: broken.color, shape: broken.shape }
  lot = panel.write_off(kind, broken.pieces, edit state.leftovers) catch refusal {
    fail panels.conflict(refusal)
  }

  state.panels.put(panel_id, panel)
  state.write_offs.insert(id, WriteOff { panel: panel_id, lot, pieces: broken.pieces })
  planning.settle(edit state)
}
