// Who may do what, apart from the routes that are only for the master, which take a `Staff`.
import error
import server/http { SignedIn }
import server/saved_state { Tx }
import ./panel { Panel }
import ./state { Batch, State, Trades }

// A master has this role or a higher one (see masters.stet).
pub const master_role = 1

// The master has no trades of their own.
fn trades_of(state: State, id: Str) -> Trades { state.workers.get(id)?.trades else Trades {} }

pub fn as_cutter(state: State, id: Str) -> Trades {
  trades = trades_of(state, id)
  if trades.skills.is_empty() { fail error.forbidden(code: "not_a_cutter") }
  trades
}

fn sees_every_batch(state: State, caller: SignedIn<Text>) -> Bool {
  caller.role >= master_role or trades_of(state, caller.id).is_checker
}

pub fn permit_listing_uncounted(state: State, caller: SignedIn<Text>) {
  if not sees_every_batch(state, caller) { fail error.forbidden(code: "not_a_checker") }
}

// A worker's record of work is for them and the master.
pub fn permit_record(state: State, caller: SignedIn<Text>, worker_id: Str) {
  if caller.id != worker_id and caller.role < master_role { fail error.forbidden() }
  if not state.workers.has(worker_id) { fail error.not_found() }
}

// Someone else's batch gets 404, as if it didn't exist.
pub fn batch(state: State, caller: SignedIn<Text>, id: Str) -> Batch {
  found = error.found(state.batches.get(id))
  if found.cutter != caller.id and not sees_every_batch(state, caller) { fail error.not_found() }
  found
}

// The master can stand in for a checker.
pub fn permit_counting(state: State, tx: Tx) {
  if tx.role < master_role and not trades_of(state, tx.user_id).is_checker {
    fail error.forbidden(code: "not_a_checker")
  }
}

pub fn permit_setting(state: State, tx: Tx) {
  if not trades_of(state, tx.user_id).is_setter { fail error.forbidden(code: "not_a_setter") }
}

// A panel is finished, given back or has pieces written off by its setter, or by the master.
pub fn permit_handling(panel: Panel, tx: Tx) {
  if tx.role < master_role and panel.setter() != tx.user_id {
    fail error.forbidden(code: "not_your_panel")
  }
}
