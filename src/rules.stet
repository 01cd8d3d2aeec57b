// What each rule in `State.rules` means. They compare the stored data before and after a change.
import ./access { master_role }
import ./kits { Kind }
import ./motifs
import ./panel { Lot, Panel, Status }
import ./state { Batch, Design, Payout, State }

pub inline fn catalog_stays(before: State, after: State) -> Bool {
  after.shapes.all_changes(before.shapes, (_, _, shape) => shape is not none)
    and after.workers.all_changes(before.workers, (_, _, worker) => worker is not none)
    and after.glazes.all_changes(
      before.glazes,
      (_, was, now) => was is none or now?.color == was?.color,
    )
}

// Kits are worked out once, so one would go stale if a motif inside it changed.
pub inline fn designs_stay(before: State, after: State) -> Bool {
  after.motifs.all_old_rows(before.motifs, _ => false)
    and after.designs.all_old_rows(before.designs, _ => false)
}

// A new motif or panel has just the pieces of the design that's stored with it.
pub spec fn new_kits_follow_designs(before: State, after: State) -> Bool {
  (every name: Text {
    if before.motifs.row(name) is none and after.motifs.row(name) is some(motif) {
      every kind: Kind {
        kits.count_in(motif.kit, kind) == motifs.pieces_in(before, motif.design, kind)
      }
    }
  })
    and every id: Text {
      if before.panels.row(id) is none and after.panels.row(id) is not none {
        after.designs.row(id) is some(design) and every kind: Kind {
          after.needs(id, kind) == motifs.pieces_in(before, design, kind)
        }
      }
    }
}

pub fn kits_add_up(before: State, after: State) -> Bool {
  after.motifs.all_changes(before.motifs, (_, _, now) => {
    motif = now else return true
    totals = totals_of(before, motif.design) else return false
    totals.size == motif.kit.size and motif.kit.all((kind, count) => totals.get(kind) == count)
  })
    and after.panels.all_changes(before.panels, (id, was, now) => {
      panel = now else return true
      if was is some(earlier) {
        return panel.lines.size == earlier.lines.size
          and panel.lines.all((kind, line) => earlier.lines.get(kind)?.needed == line.needed)
      }

      totals = totals_of(before, after.designs.get(id) else return false) else return false
      totals.size == panel.lines.size
        and panel.lines.all((kind, line) => totals.get(kind) == line.needed)
    })
}

// Returns none if the design uses a motif that hasn't been entered. It doesn't call `kit_for`,
// which is what it checks.
fn totals_of(state: State, design: Design) -> Map<Kind, Int>? {
  var totals = Map<Kind, Int>()
  for part in design.pieces {
    totals.get_or_insert(Kind { color: part.color, shape: part.shape }, 0) += part.count
  }

  for part in design.motifs {
    try state.motifs.read(part.motif, inner => {
      for kind, count in inner.kit { totals.get_or_insert(kind, 0) += part.count * count }
    })
  }

  totals
}

pub fn colors_match(before: State, after: State) -> Bool {
  after.panels.all_changes(before.panels, (_, _, now) => {
    panel = now else return false
    panel.glazes.all(
      (color, name) => after.glazes.get(name) is some(glaze) and color == glaze.color
    )
  })
}

pub inline fn closed_panels_stay(before: State, after: State) -> Bool {
  after.panels.all_old_rows(before.panels, panel => panel.stage is not :set(_) | :canceled)
}

// The panel can be given back, finished or sent back, by its setter or the master, and that's all.
// Pieces that are written off and replaced at once leave it as it was. One that's sent back is
// planned for in the same change, so it may have other pieces and glaze batches by the end.
pub inline fn setters_keep_panels(before: State, after: State, user_id: Str, role: Int) -> Bool {
  after.panels.all_changes(before.panels, (id, was, now) => {
    taken = was else return true
    :setting(setter) = taken.stage else return true
    panel = now else return false
    (user_id == setter or role >= master_role)
      and panel.title == taken.title
      and panel.due == taken.due
      and if is_sent_back(before, after, id) {
        panel.stage is :open
      } else {
        (panel.stage is :open or (panel.stage is :set(finisher) and finisher == setter))
          and panel.lines == taken.lines
          and panel.glazes == taken.glazes
          and panel.planned == taken.planned
      }
  })
}

// Whether this change writes off more of the panel's pieces than the leftovers could replace.
inline fn is_sent_back(before: State, after: State, panel_id: Text) -> Bool {
  not after.write_offs.all_changes(before.write_offs, (_, _, now) => {
    write_off = now else return true
    write_off.panel != panel_id or write_off.pieces <= (before.leftovers.get(write_off.lot) else 0)
  })
}

pub inline fn write_offs_stay(before: State, after: State) -> Bool {
  after.write_offs.all_old_rows(before.write_offs, _ => false)
}

pub inline fn write_offs_are_permitted(
  before: State,
  after: State,
  user_id: Str,
  role: Int,
) -> Bool {
  after.write_offs.all_changes(before.write_offs, (_, _, now) => {
    write_off = now else return true
    id = write_off.panel else return role >= master_role
    panel = before.panels.get(id) else return false
    match panel.stage {
      :open => role >= master_role
      :setting(setter) => role >= master_role or user_id == setter
      :set(_) | :canceled => false
    }
  })
}

// A cutter's breakage is worked out from their batches, and the starting figure in their trades.
pub inline fn write_offs_spare_cutters(before: State, after: State) -> Bool {
  after.write_offs.all_changes(before.write_offs, (_, _, _) => false)
    or (touches_no_batch(before, after)
      and after.ledgers.all_changes(before.ledgers, (_, _, _) => false)
      and after.workers.all_changes(before.workers, (_, _, _) => false))
}

// Whether, in each lot, the leftovers, the panels and the write-offs have gained just what the
// checkers accepted. A panel's pieces count under its glaze batch for their color, so this also
// refuses a piece that was taken from another glaze batch.
pub fn pieces_add_up(before: State, after: State) -> Bool {
  var unexplained = Map<Lot, Int>()
  _ = after.leftovers.all_changes(before.leftovers, (lot, was, now) => {
    unexplained.get_or_insert(lot, 0) += (now else 0) - (was else 0)
    true
  })

  _ = after.panels.all_changes(before.panels, (_, was, now) => {
    if was is some(panel) { add_reserved(edit unexplained, panel, -1) }
    if now is some(panel) { add_reserved(edit unexplained, panel, 1) }
    true
  })

  _ = after.write_offs.all_changes(before.write_offs, (_, was, now) => {
    if was is some(row) { unexplained.get_or_insert(row.lot, 0) -= row.pieces }
    if now is some(row) { unexplained.get_or_insert(row.lot, 0) += row.pieces }
    true
  })

  _ = after.batches.all_changes(before.batches, (_, was, now) => {
    if was is some(batch) { unexplained.get_or_insert(batch.lot, 0) += batch.accepted() }
    if now is some(batch) { unexplained.get_or_insert(batch.lot, 0) -= batch.accepted() }
    true
  })

  unexplained.all((_, pieces) => pieces == 0)
}

fn add_reserved(edit totals: Map<Lot, Int>, panel: Panel, sign: Int) {
  for kind, line in panel.lines {
    if line.reserved == 0 { continue }
    lot = panel.lot_for(kind) else panic("a reserved piece has a glaze batch")
    totals.get_or_insert(lot, 0) += sign * line.reserved
  }
}

// No panel gains a piece that one with an earlier date is left lacking. That leaves out a panel
// that has only just got the glaze batch, which a rush order does after the pieces are shared.
pub fn earlier_dates_come_first(before: State, after: State) -> Bool {
  served = latest_dates_served(before, after)
  if served.is_empty() { return true }
  after.panels.all_with_key(it => it.status, Status.cutting.name).keys().all(id => {
    if after.panels.read(id, panel => panel.due is none) == true { return true }
    (was, panel) = (before.panels.get(id) else return true, after.panel(id))
    panel.lines.all((kind, line) => {
      lot = panel.lot_for(kind) else return true
      latest = served.get(lot) else return true
      line.missing() == 0 or latest <= panel.deadline() or was.lot_for(kind) != lot
    })
  })
}

// Returns, for each lot, the latest deadline of a panel that has gained pieces of it.
fn latest_dates_served(before: State, after: State) -> Map<Lot, Int> {
  var served = Map<Lot, Int>()
  _ = after.panels.all_changes(before.panels, (_, was, now) => {
    panel = now else return true
    var gains = Map<Lot, Int>()
    add_reserved(edit gains, panel, 1)
    if was is some(earlier) { add_reserved(edit gains, earlier, -1) }
    for lot, pieces in gains {
      if pieces > 0 {
        served[lot] = max(panel.deadline(), served.get(lot) else panel.deadline())
      }
    }

    true
  })

  served
}

inline fn touches_no_batch(before: State, after: State) -> Bool {
  after.batches.all_changes(before.batches, (_, _, _) => false)
}

// A batch's unused tiles, unless a stocktake has taken their place.
inline fn returned_since_stocktake(state: State, batch: Batch) -> Int {
  count = batch.count else return 0
  is_current = state.glazes.get(batch.lot.glaze)?.stocktakes == count.stocktakes_before
  if is_current { count.unused_tiles } else { 0 }
}

// Each shelf loses the tiles that are handed out, and gains those that come back unused. Otherwise
// it changes only by a firing or a stocktake, which is a change of the master's that has no batch.
pub inline fn tiles_add_up(before: State, after: State, role: Int) -> Bool {
  is_stocktake = role >= master_role and touches_no_batch(before, after)
  is_stocktake
    or after.batches.totals_match(
      before.batches,
      key: batch => batch.lot.glaze,
      amount: batch => returned_since_stocktake(before, batch) - batch.tiles,
      totals: after.glazes,
      totals_before: before.glazes,
      total: glaze => glaze.tiles,
    )
}

// A glaze batch counts its stocktakes, and a batch keeps that number as it was at its first count.
pub inline fn stocktakes_are_recorded(before: State, after: State) -> Bool {
  added = if touches_no_batch(before, after) { 1 } else { 0 }
  after.glazes.all_changes(before.glazes, (_, was, now) => {
    earlier = was else return true
    now?.stocktakes == earlier.stocktakes + added
  })
    and after.batches.all_changes(before.batches, (_, was, now) => {
      batch = now else return true
      count = batch.count else return true
      at_first_count =
        was?.count?.stocktakes_before else before.glazes.get(batch.lot.glaze)?.stocktakes
      at_first_count == count.stocktakes_before
    })
}

pub inline fn counts_fit_tiles(before: State, after: State) -> Bool {
  after.batches.all_changes(before.batches, (_, _, now) => {
    batch = now else return true
    count = batch.count else return true
    count.good <= (i128(batch.tiles) - count.unused_tiles) * batch.pieces_per_tile
  })
}

// With `terms_stay`, this is what makes a batch's rate the one that it was claimed at.
pub inline fn claims_get_current_terms(before: State, after: State) -> Bool {
  after.batches.all_changes(before.batches, (_, was, now) => match (was, now) {
    (none, some(batch)) => before.shapes.get(batch.lot.shape) is some(shape)
      and batch.rate == shape.rate
      and batch.pieces_per_tile == shape.pieces_per_tile
    else => true
  })
}

pub inline fn claims_are_skilled(before: State, after: State, user_id: Str) -> Bool {
  after.batches.all_changes(before.batches, (_, was, now) => match (was, now) {
    (none, some(batch)) => batch.cutter == user_id
      and after.workers.get(batch.cutter) is some(cutter)
      and cutter.trades.skills.any(skill => skill == batch.lot.shape)
    else => true
  })
}

pub inline fn counted_by_another(before: State, after: State, user_id: Str) -> Bool {
  after.batches.all_changes(before.batches, (_, was, now) => {
    batch = now else return true
    batch.count == was?.count or (batch.count?.checker == user_id and batch.cutter != user_id)
  })
}

pub inline fn terms_stay(before: State, after: State) -> Bool {
  after.batches.all_changes(before.batches, (_, was, now) => {
    claimed = was else return true
    now is some(batch) and batch == Batch { ..claimed, count: batch.count }
  })
}

pub inline fn pieces_are_credited(before: State, after: State) -> Bool {
  after.batches.totals_match(
    before.batches,
    key: batch => batch.cutter,
    amount: batch => batch.count?.good else 0,
    totals: after.ledgers,
    totals_before: before.ledgers,
    total: ledger => ledger.pieces,
  )
}

pub inline fn earnings_add_up(before: State, after: State) -> Bool {
  after.batches.totals_match(
    before.batches,
    key: batch => batch.cutter,
    amount: batch => (batch.count?.good else 0) * batch.rate,
    totals: after.ledgers,
    totals_before: before.ledgers,
    total: ledger => ledger.earned,
  )
}

pub inline fn payouts_stay(before: State, after: State, role: Int) -> Bool {
  after.payouts.all_changes(before.payouts, (_, was, now) => {
    entered = was else return true
    role >= master_role and now is some(payout) and entered == Payout { ..payout, voided_at: none }
  })
}

pub inline fn payouts_add_up(before: State, after: State) -> Bool {
  after.payouts.totals_match(
    before.payouts,
    key: payout => payout.cutter,
    amount: payout => if payout.voided_at is none { payout.amount } else { 0 },
    totals: after.ledgers,
    totals_before: before.ledgers,
    total: ledger => ledger.paid,
  )
}

// A corrected count may lower what was earned after it's been paid, and a void may only undo part
// of that, so only a new payout is limited.
pub inline fn payouts_were_owed(before: State, after: State) -> Bool {
  after.ledgers.all_changes(before.ledgers, (_, _, ledger) => ledger is not none)
    and after.payouts.all_changes(before.payouts, (_, was, now) => match (was, now) {
      (none, some(payout)) =>
        after.ledgers.get(payout.cutter) is some(ledger) and ledger.paid <= ledger.earned
      else => true
    })
}
