// What each cutter has earned, and what the master has paid out.
import error
import json { Json }
import server/http { Request, Response, SignedIn, Staff }
import server/verbs { Verbs }
import ./access
import ./pages { Page, Paging }
import ./state { Amount, database, Ledger, Payout, State }

pub fn add_routes(edit router: http.Router<Text>) {
  router.read("GET /pay", list)
  router.read("GET /workers/:id/pay", show)
  router.read("GET /workers/:id/payouts", list_payouts)
  router.write("POST /workers/:id/payouts", pay_out)
}

data PayView is Json {
  cutter: Text,
  name: Text,
  pieces_accepted: Int,
  earned_centimes: Int,
  paid_centimes: Int,
  owed_centimes: Int,
}

fn view(state: State, cutter: Str) -> PayView {
  worker = state.workers.get(cutter) else panic("workers are kept")
  Ledger { pieces, earned, paid } = state.ledger(cutter)
  PayView {
    cutter,
    name: worker.name,
    pieces_accepted: pieces,
    earned_centimes: earned,
    paid_centimes: paid,
    owed_centimes: earned - paid,
  }
}

fn list(_: Staff<Text>, request: Request, paging: Paging) -> Page<PayView> {
  database.read(request, state => {
    pages.of(state.ledgers.all().page(paging.cursor, paging.limit, (id, _) => view(state, id)))
  })
}

fn show(caller: SignedIn<Text>, request: Request, id: Str) -> PayView {
  database.read(request, state => {
    access.permit_record(state, caller, id)
    view(state, id)
  })
}

data PayoutView is Json { id: Text, amount_centimes: Int, paid_at: Moment }

fn payout_view(id: Str, payout: Payout) -> PayoutView {
  PayoutView { id, amount_centimes: payout.amount, paid_at: payout.paid_at }
}

fn list_payouts(
  caller: SignedIn<Text>,
  request: Request,
  id: Str,
  paging: Paging,
) -> Page<PayoutView> {
  database.read(request, state => {
    access.permit_record(state, caller, id)
    rows = state.payouts.all_with_key(it => it.cutter, id).reversed()
    pages.of(rows.page(paging.cursor, paging.limit, (key, payout) => payout_view(key, payout)))
  })
}

data NewPayout is Json { amount_centimes: Amount }

fn pay_out(master: Staff<Text>, request: Request, id: Str, new: NewPayout) -> Response {
  database.write(request, master, (state, tx) => {
    _ = error.found(state.workers.get(id))
    var ledger = state.ledger(id)
    if new.amount_centimes > ledger.earned - ledger.paid {
      fail error.conflict("That's more than the cutter is owed.", code: "more_than_owed")
    }

    ledger.paid += new.amount_centimes
    state.ledgers.put(id, ledger)

    payout_id = tx.new_id()
    payout = Payout { cutter: id, amount: new.amount_centimes, paid_at: tx.now }
    state.payouts.insert(payout_id, payout)
    http.json_of(201, payout_view(payout_id, payout))
  })
}
