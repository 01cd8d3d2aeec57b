// The stored data, and the rules that every change to it has to follow.
import server/saved_state { Tx }
import server/store

pub type PiecesPerTile = Int where 1 <= it <= 1_000

// What a cutter earns for one good piece, in centimes.
pub type Rate = Int where 0 <= it <= 1_000_000

pub data Shape { pieces_per_tile: PiecesPerTile, rate: Rate }

pub type State {
  pub shapes: store.Table<Text, Shape> = store.Table(),  // by name
}

pub State is store.Tables

pub const database = saved_state.Database<State>.new()

pub State is saved_state.Stored {
  keeps_members = true

  fn rules(before: State, after: State, edit tx: Tx) {
    // A new table won't compile until it's listed here. Give it a rule, or write `name: _`.
    State { shapes } = after

    shapes_stay = shapes.all_changes(before.shapes, (_, _, shape) => shape is not none)
    tx.guard_rule("a shape is never removed", shapes_stay)
  }
}
