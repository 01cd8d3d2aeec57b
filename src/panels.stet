// The master enters panels, and setters take those whose kits are whole.
import error
import json { Json }
import server/http { Request, Response, SignedIn, Staff }
import server/verbs { Verbs }
import ./access
import ./motifs
import ./names { Name }
import ./pages { Page, PageSize }
import ./panel { Day, Panel, Refusal, Status }
import ./planning
import ./state { database, Design, State }

// Planning looks at every panel that still lacks pieces.
const max_queued_panels = 500

pub fn add_routes(edit router: http.Router<Text>) {
  router.read("GET /panels", list)
  router.read("GET /panels/:id", show)
  router.read("GET /panels/:id/design", show_design)
  router.write("POST /panels/:id/take", start_setting)
  router.write("POST /panels/:id/give-back", give_back)
  router.write("POST /panels/:id/finish", finish_setting)
  router.write("POST /panels/:id/cancel", cancel)
  router.write("PUT /panels/:id/glaze", change_glaze)
  router.write("PUT /panels/:id/due", set_due)
  router.write("DELETE /panels/:id/due", clear_due)

  // allow(mass-assignment): The master sets all of a Design.
  router.write("POST /panels", create)
}

data LineView { shape: Text, color: Text, glaze: Text?, needed: Int, reserved: Int }
LineView is Json { writes_null = true }

pub data PanelView {
  id: Text,
  title: Text,
  due: Day?,
  status: Status,
  setter: Text?,
  missing: Int,
  kit: List<LineView>,
}

pub PanelView is Json { writes_null = true }

fn view(id: Str, panel: Panel) -> PanelView {
  kit = panel.lines.map((kind, line) => LineView {
    shape: kind.shape,
    color: kind.color,
    glaze: panel.glazes.get(kind.color),
    needed: line.needed,
    reserved: line.reserved,
  })

  PanelView {
    id,
    title: panel.title,
    due: panel.due,
    status: panel.status(),
    setter: panel.setter(),
    missing: panel.missing(),
    kit,
  }
}

pub fn look_up(state: State, id: Str) -> PanelView { view(id, error.found(state.panels.get(id))) }

data Wanted is http.Query { status: Status? = none, cursor: Text = "", limit: PageSize = 50 }

fn list(_: SignedIn<Text>, request: Request, wanted: Wanted) -> Page<PanelView> {
  database.read(request, state => {
    if wanted.status is some(status) {
      rows = state.panels.all_with_key(it => it.status, status.name)
      return pages.of(rows.page(wanted.cursor, wanted.limit, (id, panel) => view(id, panel)))
    }

    pages.of(state.panels.all().page(wanted.cursor, wanted.limit, (id, panel) => view(id, panel)))
  })
}

fn show(_: SignedIn<Text>, request: Request, id: Str) -> PanelView {
  database.read(request, state => look_up(state, id))
}

fn show_design(_: SignedIn<Text>, request: Request, id: Str) -> Design {
  database.read(request, state => error.found(state.designs.get(id)))
}

type Title = Text where not it.is_blank() and it.size <= 400, "must have 1 to 400 bytes"

data NewPanel is Json { title: Title, design: Design, due: Day? = none }

fn create(master: Staff<Text>, request: Request, new: NewPanel) -> Response {
  database.write(request, master, (state, tx) => {
    if state.panels.count_by(it => it.status, Status.cutting.name) >= max_queued_panels {
      fail error.conflict("Too many panels are waiting for pieces.", code: "queue_full")
    }

    id = tx.new_id()
    state.panels.insert(id, Panel(new.title, motifs.kit_for(state, new.design), new.due))
    state.designs.insert(id, new.design)
    planning.settle(edit state)
    http.json_of(201, look_up(state, id))
  })
}

pub fn conflict(refusal: Refusal) -> error.Error {
  match refusal {
    :not_offered => error.conflict("That panel isn't on offer.", code: "not_offered")
    :not_being_set => error.conflict("That panel isn't being set.", code: "not_being_set")
    :not_open => error.conflict("That panel is with a setter, set or canceled.", code: "not_open")
    :not_reserved => error.conflict("The panel hasn't that many reserved.", code: "not_reserved")
  }
}

fn start_setting(caller: SignedIn<Text>, request: Request, id: Str) -> Response {
  database.write(request, caller, (state, tx) => {
    access.permit_setting(state, tx)
    var panel = error.found(state.panels.get(id))
    panel.start_setting(tx.user_id) catch refusal { fail conflict(refusal) }
    state.panels.put(id, panel)
    http.json_of(200, view(id, panel))
  })
}

fn give_back(caller: SignedIn<Text>, request: Request, id: Str) -> Response {
  database.write(request, caller, (state, tx) => {
    var panel = error.found(state.panels.get(id))
    access.permit_handling(panel, tx)
    panel.give_back() catch refusal { fail conflict(refusal) }
    state.panels.put(id, panel)
    http.json_of(200, view(id, panel))
  })
}

fn finish_setting(caller: SignedIn<Text>, request: Request, id: Str) -> Response {
  database.write(request, caller, (state, tx) => {
    var panel = error.found(state.panels.get(id))
    access.permit_handling(panel, tx)
    panel.finish_setting() catch refusal { fail conflict(refusal) }
    state.panels.put(id, panel)
    http.json_of(200, view(id, panel))
  })
}

fn cancel(master: Staff<Text>, request: Request, id: Str) -> Response {
  database.write(request, master, (state, _) => {
    var panel = error.found(state.panels.get(id))
    panel.cancel(edit state.leftovers) catch refusal { fail conflict(refusal) }
    state.panels.put(id, panel)
    planning.settle(edit state)
    http.json_of(200, view(id, panel))
  })
}

data GlazeChoice is Json { glaze: Name }

// The master may pick a glaze batch that looks too small, since they may know better.
fn change_glaze(master: Staff<Text>, request: Request, id: Str, choice: GlazeChoice) -> Response {
  database.write(request, master, (state, _) => {
    var panel = error.found(state.panels.get(id))
    glaze = state.glazes.get(choice.glaze)
      else fail error.bad_request("That glaze batch hasn't been entered.", code: "unknown_glaze")
    has_color = panel.lines.any((kind, _) => kind.color == glaze.color)
    error.check(has_color, "The panel has no pieces of that color.", code: "wrong_color")

    // Naming the glaze batch that it has mustn't put its pieces up for other panels.
    if panel.glazes.get(glaze.color) != choice.glaze {
      panel.release_color(glaze.color, edit state.leftovers) catch refusal {
        fail conflict(refusal)
      }

      panel.set_glaze(glaze.color, choice.glaze)
      state.panels.put(id, panel)
      planning.settle(edit state)
    } else if panel.stage is :open {
      panel.set_glaze(glaze.color, choice.glaze)
      state.panels.put(id, panel)
    }

    http.json_of(200, look_up(state, id))
  })
}

data DueForm is Json { due: Day }

fn set_due(master: Staff<Text>, request: Request, id: Str, form: DueForm) -> Response {
  database.write(request, master, (state, _) => {
    change_due(edit state, id, form.due)
    http.json_of(200, look_up(state, id))
  })
}

fn clear_due(master: Staff<Text>, request: Request, id: Str) -> Response {
  database.write(request, master, (state, _) => {
    change_due(edit state, id, none)
    http.json_of(200, look_up(state, id))
  })
}

fn change_due(edit state: State, id: Str, due: Day?) {
  claim state.only_moves_pieces(old state)
  claim state.new_glazes_match(old state)

  // No panel loses a piece by it.
  claim state.panels_hold_on(old state)

  var panel = error.found(state.panels.get(id))
  panel.set_due(due) catch refusal { fail conflict(refusal) }
  state.panels.put(id, panel)
  planning.settle(edit state)
}
