// The master hires workers, and says what each of them does.
import error
import json { Json }
import server/http { Request, Response, SignedIn, Staff }
import server/members
import server/verbs { Verbs }
import ./pages { Page, Paging }
import ./state { database, State, Trades, Worker }

pub fn add_routes(edit router: http.Router<Text>) {
  router.read("GET /me", show_self)
  router.read("GET /workers", list)
  router.write("PUT /workers/:id/trades", set_trades)
  router.write("POST /workers/:id/dismiss", dismiss)
  router.with(members.slow, group => {
    group.write("POST /workers", hire)
    group.write("PUT /workers/:id/password", reset_password)
  })
}

data WorkerView is Json { id: Text, name: Text, trades: Trades, is_dismissed: Bool }

fn view(id: Str, worker: Worker) -> WorkerView {
  WorkerView { id, name: worker.name, trades: worker.trades, is_dismissed: worker.is_dismissed }
}

fn show_self(caller: SignedIn<Text>, request: Request) -> WorkerView {
  database.read(request, state => view(caller.id, error.found(state.workers.get(caller.id))))
}

fn list(_: Staff<Text>, request: Request, paging: Paging) -> Page<WorkerView> {
  database.read(request, state => {
    pages.of(
      state.workers.all().page(paging.cursor, paging.limit, (id, worker) => view(id, worker))
    )
  })
}

fn check_skills(state: State, trades: Trades) {
  for shape in trades.skills {
    error.check(state.shapes.has(shape), "A skill isn't a known shape.", code: "unknown_shape")
  }
}

data NewWorker is Json { name: Text, password: Text, trades: Trades }

fn hire(master: Staff<Text>, request: Request, new: NewWorker) -> Response {
  password = members.hash_password(new.password, database)
  database.write(request, master, (state, tx) => {
    check_skills(state, new.trades)
    member = members.add_account(edit tx, new.name, password, database)
    worker = Worker { name: member.name, trades: new.trades }
    state.workers.insert(member.id, worker)
    http.json_of(201, view(member.id, worker))
  })
}

fn set_trades(master: Staff<Text>, request: Request, id: Str, trades: Trades) -> Response {
  database.write(request, master, (state, _) => {
    worker = Worker { ..error.found(state.workers.get(id)), trades }
    check_skills(state, trades)
    state.workers.put(id, worker)
    http.json_of(200, view(id, worker))
  })
}

fn dismiss(master: Staff<Text>, request: Request, id: Str) -> Response {
  database.write(request, master, (state, tx) => {
    worker = Worker { ..error.found(state.workers.get(id)), is_dismissed: true }
    members.disable(edit tx, id, members.as_staff(master), database)
    state.workers.put(id, worker)
    http.json_of(200, view(id, worker))
  })
}

data NewPassword is Json { password: Text }

fn reset_password(master: Staff<Text>, request: Request, id: Str, new: NewPassword) -> Response {
  password = members.hash_password(new.password, database)
  database.write(request, master, (state, tx) => {
    _ = error.found(state.workers.get(id))
    members.set_password(edit tx, id, password, members.as_staff(master), database)
    http.empty(204)
  })
}
