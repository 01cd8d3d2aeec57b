// Cutters claim batches of pieces to cut, and checkers count them.
import error
import json { Json }
import server/http { Request, Response, SignedIn, Staff }
import server/saved_state { Tx }
import server/verbs { Verbs }
import ./access
import ./counting
import ./cutting
import ./pages { Page, Paging }
import ./state { Batch, Count, database, Glaze, State }

// A cutter can work on while a checker is busy, but can't take the whole queue.
const max_uncounted_batches = 3

pub fn add_routes(edit router: http.Router<Text>) {
  router.read("GET /batches/uncounted", list_uncounted)
  router.read("GET /batches/:id", show)
  router.read("GET /workers/:id/batches", list_for_cutter)
  router.write("POST /batches", claim_next)
  router.write("POST /batches/:id/count", count_batch)
  router.write("PUT /batches/:id/count", correct_count)
}

data CountView { checker: Text, good: Int, broken: Int, unused_tiles: Int, counted_at: Moment }

data BatchView {
  id: Text,
  cutter: Text,
  shape: Text,
  color: Text,
  glaze: Text,
  tiles: Int,
  pieces: Int,
  expected_breakage_percent: Int,
  rate_centimes: Int,
  claimed_at: Moment,
  count: CountView?,
}

BatchView is Json { writes_null = true }

fn view(state: State, id: Str, batch: Batch) -> BatchView {
  BatchView {
    id,
    cutter: batch.cutter,
    shape: batch.lot.shape,
    color: state.glaze(batch.lot.glaze).color,
    glaze: batch.lot.glaze,
    tiles: batch.tiles,
    pieces: batch.pieces(),
    expected_breakage_percent: batch.expected_breakage,
    rate_centimes: batch.rate,
    claimed_at: batch.claimed_at,
    count: batch.count.map(count => CountView {
      checker: count.checker,
      good: count.good,
      broken: batch.broken(),
      unused_tiles: count.unused_tiles,
      counted_at: count.counted_at,
    }),
  }
}

fn show(caller: SignedIn<Text>, request: Request, id: Str) -> BatchView {
  database.read(request, state => view(state, id, access.batch(state, caller, id)))
}

fn list_uncounted(caller: SignedIn<Text>, request: Request, paging: Paging) -> Page<BatchView> {
  database.read(request, state => {
    access.permit_listing_uncounted(state, caller)
    rows = state.batches.all_by(it => it.uncounted)
    pages.of(rows.page(paging.cursor, paging.limit, (id, batch) => view(state, id, batch)))
  })
}

fn list_for_cutter(
  caller: SignedIn<Text>,
  request: Request,
  id: Str,
  paging: Paging,
) -> Page<BatchView> {
  database.read(request, state => {
    access.permit_record(state, caller, id)
    rows = state.batches.all_with_key(it => it.cutter, id).reversed()
    pages.of(rows.page(paging.cursor, paging.limit, (key, batch) => view(state, key, batch)))
  })
}

fn claim_next(caller: SignedIn<Text>, request: Request) -> Response {
  database.write(request, caller, (state, tx) => {
    trades = access.as_cutter(state, tx.user_id)
    if state.batches.count_by(it => it.uncounted, tx.user_id) >= max_uncounted_batches {
      fail error.conflict("Have a batch counted before you claim another.", code: "hands_full")
    }

    batch = cutting.next_batch(state, tx.user_id, trades, tx.now)
      else fail error.conflict("There's nothing for you to cut just now.", code: "no_work")
    glaze = state.glaze(batch.lot.glaze)
    state.glazes.put(batch.lot.glaze, Glaze { ..glaze, tiles: glaze.tiles - batch.tiles })

    id = tx.new_id()
    state.batches.insert(id, batch)
    http.json_of(201, view(state, id, batch))
  })
}

data CountForm is Json { good: Size, unused_tiles: Size = 0 }

fn CountForm.made_in(self, tx: Tx) -> Count {
  Count { checker: tx.user_id, good: @good, unused_tiles: @unused_tiles, counted_at: tx.now }
}

fn count_batch(caller: SignedIn<Text>, request: Request, id: Str, form: CountForm) -> Response {
  database.write(request, caller, (state, tx) => {
    access.permit_counting(state, tx)
    counting.record(edit state, id, form.made_in(tx))
    http.json_of(200, view(state, id, error.found(state.batches.get(id))))
  })
}

fn correct_count(master: Staff<Text>, request: Request, id: Str, form: CountForm) -> Response {
  database.write(request, master, (state, tx) => {
    counting.correct(edit state, id, form.made_in(tx))
    http.json_of(200, view(state, id, error.found(state.batches.get(id))))
  })
}
