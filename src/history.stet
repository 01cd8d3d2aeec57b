// What the latest counts say about breakage.
import ./breakage { Breakage, remembered_batches, Tally }
import ./state { Batch, State }

fn tally(batch: Batch) -> Tally { Tally { broken: batch.broken(), good: batch.accepted() } }

// A cutter may be sure of squares and clumsy with stars, so each shape has its own figure.
pub fn cutter_breakage(state: State, cutter: Str, shape: Str, start: Breakage) -> Breakage {
  batches = state.batches.all_with_key(it => it.cut_by, (cutter, shape))
  breakage.estimate(start, batches.reversed().limit(remembered_batches).values().map(tally))
}

// This is for pieces that nobody has claimed yet.
pub fn workshop_breakage(state: State, shape: Str) -> Breakage {
  batches = state.batches.all_with_key(it => it.cut_shape, shape)
  breakage.estimate(
    breakage.usual_start,
    batches.reversed().limit(remembered_batches).values().map(tally),
  )
}
