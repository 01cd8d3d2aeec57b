// What each cutter has earned, and what the master has paid out.
import error
import json { Json }
import server/http { Request, Response, SignedIn, Staff }
import server/verbs { Verbs }
import ./access
import ./pages { Page, Paging }
import ./state { Amount, database, Ledger, Payout, State }

pub fn add_routes(edit router: http.Router<Text>) {
  router.read("GET /pay", list)
  router.read("GET /workers/:id/pay", show)
  router.read("GET /workers/:id/payouts", list_payouts)
  router.write("POST /workers/:id/payouts", pay_out)
  router.write("POST /payouts/:id/void", void_payout)
}

// This doesn't call `permit_record`, or a mistake there would change the claims along with the
// code.
spec fn may_see_pay(caller: SignedIn<Text>, cutter: Str) -> Bool {
  caller.id == cutter or caller.role >= access.master_role
}

data PayView is Json {
  cutter: Text,
  name: Text,
  pieces_accepted: Int,
  earned_centimes: Int,
  paid_centimes: Int,
  owed_centimes: Int,
}

fn view(state: State, cutter: Str) -> PayView {
  worker = state.workers.get(cutter) else panic("workers are kept")
  Ledger { pieces, earned, paid } = state.ledger(cutter)
  PayView {
    cutter,
    name: worker.name,
    pieces_accepted: pieces,
    earned_centimes: earned,
    paid_centimes: paid,
    owed_centimes: earned - paid,
  }
}

fn list(_: Staff<Text>, request: Request, paging: Paging) -> Page<PayView> {
  database.read(request, state => {
    pages.of(state.ledgers.all().page(paging.cursor, paging.limit, (id, _) => view(state, id)))
  })
}

fn show(caller: SignedIn<Text>, request: Request, id: Str) -> PayView {
  database.read(request, state => report(state, caller, id))
}

fn report(state: State, caller: SignedIn<Text>, id: Str) -> PayView {
  claim if succeeds {
    ledger = state.ledgers.row(id) else Ledger {}
    result.pieces_accepted == ledger.pieces
      and result.earned_centimes == ledger.earned
      and result.paid_centimes == ledger.paid
      and result.owed_centimes == ledger.earned - ledger.paid
  }

  claim fails == not (may_see_pay(caller, id) and state.workers.has(id))

  access.permit_record(state, caller, id)
  view(state, id)
}

data PayoutView { id: Text, amount_centimes: Int, paid_at: Moment, voided_at: Moment? }
PayoutView is Json { writes_null = true }

fn payout_view(id: Str, payout: Payout) -> PayoutView {
  PayoutView {
    id,
    amount_centimes: payout.amount,
    paid_at: payout.paid_at,
    voided_at: payout.voided_at,
  }
}

fn list_payouts(
  caller: SignedIn<Text>,
  request: Request,
  id: Str,
  paging: Paging,
) -> Page<PayoutView> {
  database.read(request, state => payouts_of(state, caller, id, paging))
}

fn payouts_of(state: State, caller: SignedIn<Text>, id: Str, paging: Paging) -> Page<PayoutView> {
  claim if succeeds {
    may_see_pay(caller, id) and every item in result.items {
      state.payouts.row(item.id) is some(payout)
        and payout.cutter == id
        and item.amount_centimes == payout.amount
        and item.voided_at == payout.voided_at
    }
  }

  access.permit_record(state, caller, id)
  rows = state.payouts.all_with_key(it => it.cutter, id).reversed()
  pages.of(rows.page(paging.cursor, paging.limit, (key, payout) => payout_view(key, payout)))
}

data NewPayout is Json { amount_centimes: Amount }

fn pay_out(master: Staff<Text>, request: Request, id: Str, new: NewPayout) -> Response {
  database.write(request, master, (state, tx) => {
    _ = error.found(state.workers.get(id))
    var ledger = state.ledger(id)
    if new.amount_centimes > ledger.earned - ledger.paid {
      fail error.conflict("That's more than the cutter is owed.", code: "more_than_owed")
    }

    ledger.paid += new.amount_centimes
    state.ledgers.put(id, ledger)

    payout_id = tx.new_id()
    payout = Payout { cutter: id, amount: new.amount_centimes, paid_at: tx.now }
    state.payouts.insert(payout_id, payout)
    http.json_of(201, payout_view(payout_id, payout))
  })
}

fn void_payout(master: Staff<Text>, request: Request, id: Str) -> Response {
  database.write(request, master, (state, tx) => {
    var payout = error.found(state.payouts.get(id))
    if payout.voided_at is not none {
      fail error.conflict("That payout is already void.", code: "already_void")
    }

    payout.voided_at = tx.now
    state.payouts.put(id, payout)

    var ledger = state.ledger(payout.cutter)
    ledger.paid -= payout.amount
    state.ledgers.put(payout.cutter, ledger)
    http.json_of(200, payout_view(id, payout))
  })
}

type Outcome<T> = replied(T) | refused(error.Error)

fn outcome<T>(reply: fn() -> T fails error.Error) -> Outcome<T> {
  :replied(reply() catch refusal { return :refused(refusal) })
}

// Nothing calls this. It proves that a cutter's pay makes no difference to any pay report that
// another worker asks for, nor to how they're refused that cutter's payouts.
pub fn hidden_pay_changes_no_reply(
  edit state: State,
  caller: SignedIn<Text>,
  asked_id: Str,
  paging: Paging,
  other_ledger: Ledger,
  payout_id: Str,
  other_payout: Payout,
) -> ProofOnly<Bool> fails nothing {
  claim result

  cutter = other_payout.cutter
  if caller.id == cutter or caller.role >= access.master_role { return proof_only(true) }

  report_before = outcome(() => report(state, caller, asked_id))
  payouts_before = outcome(() => payouts_of(state, caller, cutter, paging))
  state.ledgers.put(cutter, other_ledger)
  state.payouts.put(payout_id, other_payout)
  report_after = outcome(() => report(state, caller, asked_id))
  payouts_after = outcome(() => payouts_of(state, caller, cutter, paging))
  proof_only(identical(report_before, report_after) and identical(payouts_before, payouts_after))
}
