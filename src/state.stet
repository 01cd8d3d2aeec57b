// The stored data, and the list of rules that every change to it has to follow.
import json { Json }
import server/saved_state { Tx }
import server/store
import ./breakage { Breakage, PiecesPerTile }
import ./kits { Kind, Kit, Quantity }
import ./names { Name }
import ./panel { Leftovers, Lot, Panel }
import ./rules

// What a cutter earns for one good piece, in centimes.
pub type Rate = Int where 0 <= it <= 1_000_000

pub data Shape { pieces_per_tile: PiecesPerTile, rate: Rate }

pub type Skills = List<Name> where it.size <= 500
pub type BatchLimit = Int where 1 <= it <= 100_000
pub type Pace = Int where 0 <= it <= 100_000

// One person may have several trades. Anyone with a skill is a cutter.
pub data Trades {
  skills: Skills = [],  // the shapes that they may cut
  starting_breakage_percent: Breakage = breakage.usual_start,
  max_batch_pieces: BatchLimit = 200,
  is_checker: Bool = false,
  is_setter: Bool = false,
  good_pieces_per_day: Pace = 200,  // only for the schedule
}

pub Trades is Json

pub data Worker { name: Text, trades: Trades, is_dismissed: Bool = false }

pub data Pieces { shape: Name, color: Name, count: Quantity }
pub data Repeat { motif: Name, count: Quantity }

// What a motif or a panel is made of, as the master entered it.
pub data Design { pieces: List<Pieces> = [], motifs: List<Repeat> = [] }
pub Design is Json

pub data Motif { design: Design, kit: Kit }

// A glaze batch. `tiles` are those on the shelf, and not those that are out with cutters.
pub data Glaze { color: Name, tiles: Size, stocktakes: Size = 0 }

pub data GlazeIndexes { color: store.Index<Text> }

pub GlazeIndexes is store.Indexes<Text, Glaze> {
  fn add_keys(edit self, _name: Text, glaze: Glaze) { @color.add(glaze.color) }
}

pub data PanelIndexes { status: store.Index<Text> }

pub PanelIndexes is store.Indexes<Text, Panel> {
  fn add_keys(edit self, _id: Text, panel: Panel) { @status.add(panel.status().name) }
}

// What a checker found. `unused_tiles` came back whole.
pub data Count {
  checker: Text,
  good: Size,
  unused_tiles: Size,
  counted_at: Moment,
  // The glaze batch's `stocktakes` at the first count. Times could tie, or be set back.
  stocktakes_before: Size = 0,
}

// Tiles that were handed to a cutter. It keeps the terms that it was claimed on.
pub data Batch {
  cutter: Text,
  lot: Lot,
  tiles: Size,
  pieces_per_tile: PiecesPerTile,
  expected_breakage: Breakage,
  rate: Rate,
  claimed_at: Moment,
  count: Count? = none,
}

pub fn Batch.pieces(self) -> Size { @tiles * @pieces_per_tile }

pub fn Batch.accepted(self) -> Size { @count?.good else 0 }

pub fn Batch.broken(self) -> Size {
  count = @count else return 0
  (@tiles - count.unused_tiles) * @pieces_per_tile - count.good
}

pub data BatchIndexes {
  cutter: store.Index<Text>,
  uncounted: store.Index<Text>,  // by cutter
  // These two have the counted batches that say something about breakage.
  cut_shape: store.Index<Text>,
  cut_by: store.Index<(Text, Text)>,  // by cutter and shape
}

pub BatchIndexes is store.Indexes<Text, Batch> {
  fn add_keys(edit self, _id: Text, batch: Batch) {
    @cutter.add(batch.cutter)
    match batch.count {
      none => @uncounted.add(batch.cutter)
      some(count) => if count.unused_tiles < batch.tiles {
        @cut_shape.add(batch.lot.shape)
        @cut_by.add((batch.cutter, batch.lot.shape))
      }
    }
  }
}

// Accepted pieces that broke while they were reserved for a panel, or with none, left over.
pub data WriteOff { panel: Text?, lot: Lot, pieces: Quantity }

// A cutter's running totals. Money is in centimes.
pub data Ledger { pieces: Int = 0, earned: Int = 0, paid: Int = 0 }

pub type Amount = Int where it >= 1

pub data Payout { cutter: Text, amount: Amount, paid_at: Moment, voided_at: Moment? = none }
pub data PayoutIndexes { cutter: store.Index<Text> }

pub PayoutIndexes is store.Indexes<Text, Payout> {
  fn add_keys(edit self, _id: Text, payout: Payout) { @cutter.add(payout.cutter) }
}

pub type State {
  pub shapes: store.Table<Text, Shape> = store.Table(),  // by name
  pub workers: store.Table<Text, Worker> = store.Table(),  // by account id
  pub motifs: store.Table<Text, Motif> = store.Table(),  // by name
  pub glazes: store.Table<Text, Glaze, store.InMemory, GlazeIndexes> = store.Table(),  // by name
  pub panels: store.Table<Text, Panel, store.InMemory, PanelIndexes> = store.Table(),
  pub designs: store.Table<Text, Design> = store.Table(),  // by panel id
  pub batches: store.Table<Text, Batch, store.InMemory, BatchIndexes> = store.Table(),
  pub leftovers: Leftovers = store.Table(),
  pub ledgers: store.Table<Text, Ledger> = store.Table(),  // by cutter
  pub payouts: store.Table<Text, Payout, store.InMemory, PayoutIndexes> = store.Table(),
  pub write_offs: store.Table<Text, WriteOff> = store.Table(),
}

pub State is store.Tables

pub const database = saved_state.Database<State>.new()

pub fn State.ledger(self, cutter: Str) -> Ledger { @ledgers.get(cutter) else Ledger {} }

// These are for a name or an id that came from another row.
pub fn State.shape(self, name: Str) -> Shape { @shapes.get(name) else panic("shapes are kept") }
pub fn State.glaze(self, name: Str) -> Glaze { @glazes.get(name) else panic("glazes are kept") }
pub fn State.panel(self, id: Str) -> Panel { @panels.get(id) else panic("panels are kept") }

pub spec fn State.is_open(self, id: Text) -> Bool { @panels.row(id)?.stage is some(:open) }

pub spec fn State.needs(self, id: Text, kind: Kind) -> Int { @panels.row(id)?.needs(kind) else 0 }

pub spec fn State.has_color(self, glaze: Text, color: Text) -> Bool {
  @glazes.row(glaze)?.color == color
}

// Whether each glaze batch that a panel has been given since `was` is of the color that it's for.
pub spec fn State.new_glazes_match(self, was: State) -> Bool {
  every id: Text, color: Text {
    if @panels.row(id) is some(now) and now.glazes.get(color) is some(glaze) {
      @has_color(glaze, color)
        or (was.panels.row(id) is some(earlier) and earlier.glazes.get(color) == glaze)
    }
  }
}

// The pieces of a lot that are left over, in a panel at any stage, or written off.
spec fn State.placed(self, lot: Lot) -> Int {
  panel.left(@leftovers, lot)
    + @panels.sum(it => it.held_from(lot))
    + @write_offs.sum(it => if it.lot == lot { it.pieces } else { 0 })
}

spec fn State.accepted(self, lot: Lot) -> Int {
  @batches.sum(batch => if batch.lot == lot { batch.count?.good else 0 } else { 0 })
}

// Whether, since `was`, pieces have only moved among the leftovers and the open panels.
pub spec fn State.only_moves_pieces(self, was: State) -> Bool {
  @panels.has_same_origin(was.panels)
    and (every lot: Lot { @placed(lot) == was.placed(lot) })
    and every id: Text {
      identical(@panels.row(id), was.panels.row(id))
        or (was.is_open(id)
          and @is_open(id)
          and every kind: Kind { @needs(id, kind) == was.needs(id, kind) })
    }
}

// Whether no panel has lost a piece since `was`, or a glaze batch that it had pieces from or that
// the master chose.
pub spec fn State.panels_hold_on(self, was: State) -> Bool {
  every id: Text {
    if was.panels.row(id) is some(earlier) {
      @panels.row(id) is some(now) and now.holds_on(earlier)
    }
  }
}

pub spec fn State.keeps_titles_and_dates(self, was: State) -> Bool {
  every id: Text {
    if was.panels.row(id) is some(earlier) {
      @panels.row(id) is some(now) and now.title == earlier.title and now.due == earlier.due
    }
  }
}

// `State.rules` proves that every change keeps this true.
pub proof fn new_workshop_has_no_stray_pieces(lot: Lot) {
  claim State {}.placed(lot) == State {}.accepted(lot)
}

pub State is saved_state.Stored {
  keeps_members = true

  // Every change is tested against all of these. Those with a `proved require` are also proved for
  // every route.
  fn rules(before: State, after: State, edit tx: Tx) {
    tx.guard_rule(
      "a panel stays, with glazes of the right colors",
      rules.colors_match(before, after),
    )
    tx.guard_rule("every accepted piece is in one place", rules.pieces_add_up(before, after))
    tx.guard_rule("a kit is what its design adds up to", rules.kits_add_up(before, after))

    // Those three are written to run quickly, so what they mean is proved here, in plainer terms.
    // Only a test can skip the proof.
    if not tx.skips_proof {
      proved require after.new_glazes_match(before)
      proved require rules.new_kits_follow_designs(before, after)
      proved require every id: Text, kind: Kind {
        not before.panels.has(id) or after.needs(id, kind) == before.needs(id, kind)
      }

      proved require every lot: Lot {
        after.placed(lot) - before.placed(lot) == after.accepted(lot) - before.accepted(lot)
      }
    }

    // This one isn't proved.
    tx.guard_rule(
      "spare pieces go to earlier dates first",
      rules.earlier_dates_come_first(before, after),
    )

    listed = tx.keeps_rule(
      "shapes, workers and glaze colors stay on the books",
      rules.catalog_stays(before, after),
    )
    proved require listed

    same_designs =
      tx.keeps_rule("a motif or a design never changes", rules.designs_stay(before, after))
    proved require same_designs

    closed = tx.keeps_rule(
      "a set or canceled panel never changes",
      rules.closed_panels_stay(before, after),
    )
    proved require closed

    undisturbed = tx.keeps_rule(
      "a setter's panel is only given back, finished or sent back by a write-off",
      rules.setters_keep_panels(before, after, tx.user_id, tx.role),
    )
    proved require undisturbed

    final = tx.keeps_rule("a write-off is final", rules.write_offs_stay(before, after))
    proved require final

    permitted = tx.keeps_rule(
      "only the master writes off pieces, or a setter those of their own panel",
      rules.write_offs_are_permitted(before, after, tx.user_id, tx.role),
    )
    proved require permitted

    blameless = tx.keeps_rule(
      "a write-off leaves pay and breakage alone",
      rules.write_offs_spare_cutters(before, after),
    )
    proved require blameless

    stocked =
      tx.keeps_rule("every tile is accounted for", rules.tiles_add_up(before, after, tx.role))
    proved require stocked

    dated = tx.keeps_rule(
      "it's known which stocktakes came after a count",
      rules.stocktakes_are_recorded(before, after),
    )
    proved require dated

    possible =
      tx.keeps_rule("a count fits the tiles that were used", rules.counts_fit_tiles(before, after))
    proved require possible

    current_terms = tx.keeps_rule(
      "a new batch has its shape's rate and yield",
      rules.claims_get_current_terms(before, after),
    )
    proved require current_terms

    skilled = tx.keeps_rule(
      "a cutter claims only shapes they're skilled in",
      rules.claims_are_skilled(before, after, tx.user_id),
    )
    proved require skilled

    impartial = tx.keeps_rule(
      "nobody counts their own batch",
      rules.counted_by_another(before, after, tx.user_id),
    )
    proved require impartial

    same_terms = tx.keeps_rule("a batch keeps its cutter and rate", rules.terms_stay(before, after))
    proved require same_terms

    credited =
      tx.keeps_rule("each accepted piece is credited", rules.pieces_are_credited(before, after))
    proved require credited

    earned =
      tx.keeps_rule("each accepted piece earns its rate", rules.earnings_add_up(before, after))
    proved require earned

    recorded = tx.keeps_rule(
      "a payout stays as it is, unless the master voids it",
      rules.payouts_stay(before, after, tx.role),
    )
    proved require recorded

    paid = tx.keeps_rule(
      "what's been paid is the sum of the payouts that aren't void",
      rules.payouts_add_up(before, after),
    )
    proved require paid

    owed =
      tx.keeps_rule("no payout is more than what's owed", rules.payouts_were_owed(before, after))
    proved require owed
  }
}
