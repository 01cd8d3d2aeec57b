// Pieces that break after they're counted are written off, at no cost to their cutter.
import error
import json { Json }
import server/http { Request, Response, SignedIn, Staff }
import server/verbs { Verbs }
import ./access
import ./kits { Kind, Quantity }
import ./names { Name }
import ./pages { Page, Paging }
import ./panel { left, Lot }
import ./panels
import ./planning
import ./state { database, State, WriteOff }

pub fn add_routes(edit router: http.Router<Text>) {
  router.read("GET /write-offs", list)
  router.write("POST /panels/:id/write-off", create)
  router.write("POST /leftovers/write-off", create_for_leftovers)
}

data WriteOffView { panel: Text?, shape: Text, glaze: Text, pieces: Int }
WriteOffView is Json { writes_null = true }

fn view(write_off: WriteOff) -> WriteOffView {
  WriteOff { panel, lot, pieces } = write_off
  WriteOffView { panel, shape: lot.shape, glaze: lot.glaze, pieces }
}

fn list(_: Staff<Text>, request: Request, paging: Paging) -> Page<WriteOffView> {
  database.read(request, state => {
    pages.of(state.write_offs.all().page(paging.cursor, paging.limit, (_, row) => view(row)))
  })
}

data Broken is Json { shape: Name, color: Name, pieces: Quantity }

fn create(caller: SignedIn<Text>, request: Request, id: Str, broken: Broken) -> Response {
  database.write(request, caller, (state, tx) => {
    access.permit_handling(error.found(state.panels.get(id)), tx)
    record(edit state, tx.new_id(), id, broken)
    http.json_of(200, panels.look_up(state, id))
  })
}

fn record(edit state: State, id: Str, panel_id: Str, broken: Broken) {
  // Nothing is taken from another panel.
  claim every other: Text {
    if other != panel_id and (old state).panels.row(other) is some(earlier) {
      state.panels.row(other) is some(now) and now.holds_on(earlier)
    }
  }

  // No other setter's panel changes.
  claim every other: Text {
    other == panel_id
      or (old state).is_open(other)
      or identical(state.panels.row(other), (old state).panels.row(other))
  }

  // Nor does this one, unless it's sent back.
  claim state.keeps_titles_and_dates(old state)
  claim if succeeds and not (old state).is_open(panel_id) {
    state.write_offs.row(id) is some(listed)
      and listed.panel == panel_id
      and if listed.pieces > left(old state.leftovers, listed.lot) {
        state.is_open(panel_id)
      } else {
        identical(state.panels.row(panel_id), (old state).panels.row(panel_id))
      }
  }

  var panel = error.found(state.panels.get(panel_id))
  kind = Kind { color: broken.color, shape: broken.shape }
  lot = panel.write_off(kind, broken.pieces, edit state.leftovers) catch refusal {
    fail panels.conflict(refusal)
  }

  state.panels.put(panel_id, panel)
  state.write_offs.insert(id, WriteOff { panel: panel_id, lot, pieces: broken.pieces })
  planning.settle(edit state)
}

data Dropped is Json { glaze: Name, shape: Name, pieces: Quantity }

fn create_for_leftovers(master: Staff<Text>, request: Request, dropped: Dropped) -> Response {
  database.write(request, master, (state, tx) => {
    lot = Lot { glaze: dropped.glaze, shape: dropped.shape }
    http.json_of(200, view(record_leftovers(edit state, tx.new_id(), lot, dropped.pieces)))
  })
}

fn record_leftovers(edit state: State, id: Str, lot: Lot, pieces: Quantity) -> WriteOff {
  claim fails == (pieces > left(old state.leftovers, lot))
  claim if succeeds {
    result == WriteOff { panel: none, lot, pieces } and state.write_offs.row(id) == result
  }

  // No panel loses a piece by it.
  claim state.panels_hold_on(old state)

  rest = Size.of((state.leftovers.get(lot) else 0) - pieces)
    else fail error.conflict("There aren't that many left over.", code: "too_few_leftovers")
  if rest == 0 { state.leftovers.remove(lot) } else { state.leftovers.put(lot, rest) }

  write_off = WriteOff { panel: none, lot, pieces }
  state.write_offs.insert(id, write_off)
  planning.settle(edit state)
  write_off
}
