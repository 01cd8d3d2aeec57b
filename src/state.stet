// The stored data, and the rules that every change to it has to follow.
import json { Json }
import server/saved_state { Tx }
import server/store
import ./breakage { Breakage, PiecesPerTile }
import ./kits { Kit, Quantity }
import ./names { Name }
import ./panel { Leftovers, Lot, Panel }

// What a cutter earns for one good piece, in centimes.
pub type Rate = Int where 0 <= it <= 1_000_000

pub data Shape { pieces_per_tile: PiecesPerTile, rate: Rate }

pub type Skills = List<Name> where it.size <= 500
pub type BatchLimit = Int where 1 <= it <= 100_000

// One person may have several trades. Anyone with a skill is a cutter.
pub data Trades {
  skills: Skills = [],  // the shapes that they may cut
  starting_breakage_percent: Breakage = breakage.usual_start,
  max_batch_pieces: BatchLimit = 200,
  is_checker: Bool = false,
  is_setter: Bool = false,
}

pub Trades is Json

pub data Worker { name: Text, trades: Trades, is_dismissed: Bool = false }

pub data Pieces { shape: Name, color: Name, count: Quantity }
pub data Repeat { motif: Name, count: Quantity }

// What a motif or a panel is made of, as the master entered it.
pub data Design { pieces: List<Pieces> = [], motifs: List<Repeat> = [] }
pub Design is Json

pub data Motif { design: Design, kit: Kit }

// A glaze batch. `tiles` are those on the shelf, and not those that are out with cutters.
pub data Glaze { color: Name, tiles: Size }

pub data GlazeIndexes { color: store.Index<Text> }

pub GlazeIndexes is store.Indexes<Text, Glaze> {
  fn add_keys(edit self, _name: Text, glaze: Glaze) { @color.add(glaze.color) }
}

pub data PanelIndexes { status: store.Index<Text> }

pub PanelIndexes is store.Indexes<Text, Panel> {
  fn add_keys(edit self, _id: Text, panel: Panel) { @status.add(panel.status().name) }
}

// What a checker found. `unused_tiles` came back whole.
pub data Count { checker: Text, good: Size, unused_tiles: Size, counted_at: Moment }

// Tiles that were handed to a cutter. It keeps the terms that it was claimed on.
pub data Batch {
  cutter: Text,
  lot: Lot,
  tiles: Size,
  pieces_per_tile: PiecesPerTile,
  expected_breakage: Breakage,
  rate: Rate,
  claimed_at: Moment,
  count: Count? = none,
}

pub fn Batch.pieces(self) -> Size { @tiles * @pieces_per_tile }

pub fn Batch.accepted(self) -> Size { @count?.good else 0 }

pub fn Batch.broken(self) -> Size {
  count = @count else return 0
  (@tiles - count.unused_tiles) * @pieces_per_tile - count.good
}

pub data BatchIndexes {
  cutter: store.Index<Text>,
  uncounted: store.Index<Text>,  // by cutter
  // These two have the counted batches that say something about breakage.
  cut_shape: store.Index<Text>,
  cut_by: store.Index<(Text, Text)>,  // by cutter and shape
}

pub BatchIndexes is store.Indexes<Text, Batch> {
  fn add_keys(edit self, _id: Text, batch: Batch) {
    @cutter.add(batch.cutter)
    match batch.count {
      none => @uncounted.add(batch.cutter)
      some(count) => if count.unused_tiles < batch.tiles {
        @cut_shape.add(batch.lot.shape)
        @cut_by.add((batch.cutter, batch.lot.shape))
      }
    }
  }
}

// A cutter's running totals. Money is in centimes.
pub data Ledger { pieces: Int = 0, earned: Int = 0, paid: Int = 0 }

pub type Amount = Int where it >= 1

pub data Payout { cutter: Text, amount: Amount, paid_at: Moment }
pub data PayoutIndexes { cutter: store.Index<Text> }

pub PayoutIndexes is store.Indexes<Text, Payout> {
  fn add_keys(edit self, _id: Text, payout: Payout) { @cutter.add(payout.cutter) }
}

pub type State {
  pub shapes: store.Table<Text, Shape> = store.Table(),  // by name
  pub workers: store.Table<Text, Worker> = store.Table(),  // by account id
  pub motifs: store.Table<Text, Motif> = store.Table(),  // by name
  pub glazes: store.Table<Text, Glaze, store.InMemory, GlazeIndexes> = store.Table(),  // by name
  pub panels: store.Table<Text, Panel, store.InMemory, PanelIndexes> = store.Table(),
  pub designs: store.Table<Text, Design> = store.Table(),  // by panel id
  pub batches: store.Table<Text, Batch, store.InMemory, BatchIndexes> = store.Table(),
  pub leftovers: Leftovers = store.Table(),
  pub ledgers: store.Table<Text, Ledger> = store.Table(),  // by cutter
  pub payouts: store.Table<Text, Payout, store.InMemory, PayoutIndexes> = store.Table(),
}

pub State is store.Tables

pub const database = saved_state.Database<State>.new()

pub fn State.ledger(self, cutter: Str) -> Ledger { @ledgers.get(cutter) else Ledger {} }

// These are for a name that came from another row.
pub fn State.shape(self, name: Str) -> Shape { @shapes.get(name) else panic("shapes are kept") }
pub fn State.glaze(self, name: Str) -> Glaze { @glazes.get(name) else panic("glazes are kept") }

pub State is saved_state.Stored {
  keeps_members = true

  fn rules(before: State, after: State, edit tx: Tx) {
    // A new table won't compile until it's listed here. Give it a rule, or write `name: _`.
    State {
      shapes,
      workers,
      motifs,
      glazes,
      panels,
      designs,
      batches,
      leftovers: _,
      ledgers,
      payouts,
    } = after

    shapes_stay = shapes.all_changes(before.shapes, (_, _, shape) => shape is not none)
    tx.guard_rule("a shape is never removed", shapes_stay)

    // Someone who has left may still be owed pay.
    workers_stay = workers.all_changes(before.workers, (_, _, worker) => worker is not none)
    tx.guard_rule("a worker is never removed", workers_stay)

    // Kits are worked out once, so one would go stale if a motif inside it changed.
    tx.guard_rule("a motif never changes", motifs.all_old_rows(before.motifs, _ => false))
    tx.guard_rule("a design never changes", designs.all_old_rows(before.designs, _ => false))

    colors_stay = glazes.all_changes(before.glazes, (_, was, now) => {
      was is none or now?.color == was?.color
    })

    tx.guard_rule("a glaze batch keeps its color", colors_stay)

    only_skilled = batches.all_changes(before.batches, (_, was, now) => match (was, now) {
      (none, some(batch)) => batch.cutter == tx.user_id
        and workers.get(batch.cutter) is some(cutter)
        and cutter.trades.skills.any(skill => skill == batch.lot.shape)
      else => true
    })

    kept_only_skilled =
      tx.keeps_rule("a cutter claims only shapes they're skilled in", only_skilled)
    proved require kept_only_skilled

    counted_by_another = batches.all_changes(before.batches, (_, was, now) => {
      batch = now else return true
      batch.count == was?.count
        or (batch.count?.checker == tx.user_id and batch.cutter != tx.user_id)
    })

    kept_counted_by_another = tx.keeps_rule("nobody counts their own batch", counted_by_another)
    proved require kept_counted_by_another

    // A panel's pieces are counted under its glaze batch for their color, so this also refuses one
    // that was taken from another glaze batch.
    tx.guard_rule("every accepted piece is in one place", pieces_add_up(before, after))

    colors_match = panels.all_changes(before.panels, (_, _, now) => {
      now is some(panel)
        and panel.glazes.all(
          (color, name) => glazes.get(name) is some(glaze) and color == glaze.color
        )
    })

    tx.guard_rule("a panel stays, and its glaze batches have the right colors", colors_match)

    set_is_final = panels.all_old_rows(before.panels, panel => panel.stage is not :set(_))
    tx.guard_rule("a panel that's been set never changes", set_is_final)

    terms_stay = batches.all_changes(before.batches, (_, was, now) => {
      claimed = was else return true
      now is some(batch) and batch == Batch { ..claimed, count: batch.count }
    })

    kept_terms_stay = tx.keeps_rule("a batch keeps its cutter and its rate", terms_stay)
    proved require kept_terms_stay

    pieces_credited = batches.totals_match(
      before.batches,
      key: batch => batch.cutter,
      amount: batch => batch.count?.good else 0,
      totals: ledgers,
      totals_before: before.ledgers,
      total: ledger => ledger.pieces,
    )
    kept_pieces_credited =
      tx.keeps_rule("a cutter is credited with the pieces accepted", pieces_credited)
    proved require kept_pieces_credited

    earnings_add_up = batches.totals_match(
      before.batches,
      key: batch => batch.cutter,
      amount: batch => (batch.count?.good else 0) * batch.rate,
      totals: ledgers,
      totals_before: before.ledgers,
      total: ledger => ledger.earned,
    )
    kept_earnings_add_up =
      tx.keeps_rule("a cutter earns the rate for each piece accepted", earnings_add_up)
    proved require kept_earnings_add_up

    payouts_add_up = payouts.all_old_rows(before.payouts, _ => false)
      and payouts.totals_match(
        before.payouts,
        key: payout => payout.cutter,
        amount: payout => payout.amount,
        totals: ledgers,
        totals_before: before.ledgers,
        total: ledger => ledger.paid,
      )
    kept_payouts_add_up = tx.keeps_rule("every payout stays on the ledger", payouts_add_up)
    proved require kept_payouts_add_up

    never_overpaid = ledgers.all_changes(before.ledgers, (_, was, now) => {
      now is some(ledger) and (ledger.paid == (was?.paid else 0) or ledger.paid <= ledger.earned)
    })

    kept_never_overpaid = tx.keeps_rule("a payout is never more than what's owed", never_overpaid)
    proved require kept_never_overpaid
  }
}

// Whether, in each lot, the leftovers and the panels have gained just what the checkers accepted.
fn pieces_add_up(before: State, after: State) -> Bool {
  var unexplained = Map<Lot, Int>()
  _ = after.leftovers.all_changes(before.leftovers, (lot, was, now) => {
    unexplained.get_or_insert(lot, 0) += (now else 0) - (was else 0)
    true
  })

  _ = after.panels.all_changes(before.panels, (_, was, now) => {
    if was is some(panel) { add_reserved(edit unexplained, panel, -1) }
    if now is some(panel) { add_reserved(edit unexplained, panel, 1) }
    true
  })

  _ = after.batches.all_changes(before.batches, (_, was, now) => {
    if was is some(batch) { unexplained.get_or_insert(batch.lot, 0) += batch.accepted() }
    if now is some(batch) { unexplained.get_or_insert(batch.lot, 0) -= batch.accepted() }
    true
  })

  unexplained.all((_, pieces) => pieces == 0)
}

fn add_reserved(edit totals: Map<Lot, Int>, panel: Panel, sign: Int) {
  for kind, line in panel.lines {
    if line.reserved == 0 { continue }
    lot = panel.lot_for(kind) else panic("a reserved piece has a glaze batch")
    totals.get_or_insert(lot, 0) += sign * line.reserved
  }
}
