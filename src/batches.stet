// Cutters claim batches of pieces to cut.
import error
import json { Json }
import server/http { Request, Response, SignedIn }
import server/verbs { Verbs }
import ./access
import ./cutting
import ./state { Batch, database, Glaze, State }

// A cutter can work on while a checker is busy, but can't take the whole queue.
const max_uncounted_batches = 3

pub fn add_routes(edit router: http.Router<Text>) {
  router.read("GET /batches/:id", show)
  router.write("POST /batches", claim_batch)
}

data BatchView {
  id: Text,
  cutter: Text,
  shape: Text,
  color: Text,
  glaze: Text,
  tiles: Int,
  pieces: Int,
  expected_breakage_percent: Int,
  rate_centimes: Int,
  claimed_at: Moment,
}

BatchView is Json { writes_null = true }

fn view(state: State, id: Str, batch: Batch) -> BatchView {
  BatchView {
    id,
    cutter: batch.cutter,
    shape: batch.lot.shape,
    color: state.glaze(batch.lot.glaze).color,
    glaze: batch.lot.glaze,
    tiles: batch.tiles,
    pieces: batch.pieces(),
    expected_breakage_percent: batch.expected_breakage,
    rate_centimes: batch.rate,
    claimed_at: batch.claimed_at,
  }
}

fn show(caller: SignedIn<Text>, request: Request, id: Str) -> BatchView {
  database.read(request, state => view(state, id, access.batch(state, caller, id)))
}

fn claim_batch(caller: SignedIn<Text>, request: Request) -> Response {
  database.write(request, caller, (state, tx) => {
    trades = access.as_cutter(state, tx.user_id)
    if state.batches.count_by(it => it.uncounted, tx.user_id) >= max_uncounted_batches {
      fail error.conflict("Have a batch counted before you claim another.", code: "hands_full")
    }

    batch = cutting.next_batch(state, tx.user_id, trades, tx.now)
      else fail error.conflict("There's nothing for you to cut just now.", code: "no_work")
    glaze = state.glaze(batch.lot.glaze)
    state.glazes.put(batch.lot.glaze, Glaze { ..glaze, tiles: glaze.tiles - batch.tiles })

    id = tx.new_id()
    state.batches.insert(id, batch)
    http.json_of(201, view(state, id, batch))
  })
}
