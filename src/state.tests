// These tests break each rule on purpose. The routes never do, so nothing else would notice if one
// were weakened.
import time
import ./access
import ./kits { Kind }

const star = Kind { color: "green", shape: "star" }
const stars = Lot { glaze: "green-1", shape: "star" }

fn batch_of(cutter: Str, shape: Str = "star") -> Batch {
  Batch {
    cutter,
    lot: Lot { ..stars, shape },
    tiles: 1,
    pieces_per_tile: 10,
    expected_breakage: 0,
    rate: 50,
    claimed_at: Moment.epoch(),
  }
}

fn design_of(count: Quantity) -> Design {
  Design { pieces: [Pieces { shape: "star", color: "green", count }] }
}

fn ten_stars(glaze: Str) -> Panel {
  var made = Panel("Fountain", Map.of_pairs([(star, 10)]))
  made.set_glaze("green", glaze)
  made
}

// Amina is cutting a batch of stars, and ten more are left over.
fn sample() -> State {
  var state = State {}
  for shape in ["star", "kite"] {
    state.shapes.insert(shape, Shape { pieces_per_tile: 10, rate: 50 })
  }

  state.workers.insert("amina", Worker { name: "amina", trades: Trades { skills: ["star"] } })
  state.motifs.insert("rosette", Motif { design: design_of(4), kit: Map.of_pairs([(star, 4)]) })
  state.glazes.insert("green-1", Glaze { color: "green", tiles: 5 })
  state.glazes.insert("green-2", Glaze { color: "green", tiles: 5 })
  state.glazes.insert("white-1", Glaze { color: "white", tiles: 5 })
  state.panels.insert("fountain", ten_stars("green-1"))
  state.designs.insert("fountain", design_of(10))
  state.batches.insert("first", batch_of("amina"))
  state.leftovers.insert(stars, 10)
  state
}

// Whether the rules let this user make this edit of the sample.
fn is_allowed(user_id: Str, make_edit: fn(edit State)) -> Bool {
  is_allowed_from(sample(), user_id, make_edit)
}

fn is_allowed_from(before: State, user_id: Str, make_edit: fn(edit State)) -> Bool {
  role = if user_id == "master" { access.master_role } else { 0 }
  var after = copy before, tx = saved_state.fake_tx(user_id, Moment.epoch(), role)
  make_edit(edit after)
  saved_state.run_rules(before, after, edit tx)
  tx.broken_rule is none
}

fn accept(edit state: State, checker: Str, good: Size) {
  count = Count { checker, good, unused_tiles: 0, counted_at: Moment.epoch() }
  state.batches.put("first", Batch { ..batch_of("amina"), count })
  state.leftovers.put(stars, 10 + good)
  state.ledgers.put("amina", Ledger { pieces: good, earned: good * 50 })
}

// Returns a panel that has ten stars, which it didn't get from any State.
fn filled(glaze: Str) -> Panel {
  var made = ten_stars(glaze), source: Leftovers = store.Table()
  source.put(Lot { ..stars, glaze }, 10)
  made.reserve(star, edit source)
  made
}

test "what other rows refer to stays as it is" {
  expect not is_allowed("master", state => state.shapes.remove("star"))
  expect not is_allowed("master", state => state.workers.remove("amina"))
  expect not is_allowed("master", state => state.motifs.remove("rosette"))
  expect not is_allowed("master", state => state.designs.remove("fountain"))
  expect not is_allowed("master", state => state.panels.remove("fountain"))
  expect not is_allowed("master", state => state.glazes.put("green-1", Glaze {
    color: "red",
    tiles: 5,
  }))
}

const kite = Kind { color: "green", shape: "kite" }

// A star and three rosettes make 13 stars.
fn wall() -> Design {
  Design { ..design_of(1), motifs: [Repeat { motif: "rosette", count: 3 }] }
}

fn add_wall(edit state: State, kit: Kit, is_motif: Bool) {
  if is_motif {
    return state.motifs.insert("wall", Motif { design: wall(), kit })
  }

  state.panels.insert("wall", Panel("Wall", kit))
  state.designs.insert("wall", wall())
}

test "a new motif or panel has exactly the pieces of its design" {
  is_motif = each(true, false)
  expect is_allowed("master", state => add_wall(edit state, Map.of_pairs([(star, 13)]), is_motif))

  wrong: List<List<(Kind, Quantity)>> = [
    [],
    [(star, 12)],
    [(star, 14)],
    [(kite, 13)],
    [(star, 13), (kite, 1)],
  ]
  for pairs in wrong {
    expect not is_allowed("master", state => add_wall(edit state, Map.of_pairs(pairs), is_motif))
  }
}

test "a panel has a design, and isn't replaced by one with other needs" {
  expect not is_allowed("master", state => state.panels.insert("wall", ten_stars("green-1")))

  wrong: List<List<(Kind, Quantity)>> = [[], [(star, 9)], [(kite, 10)], [(star, 10), (kite, 1)]]
  for pairs in wrong {
    expect not is_allowed(
      "master",
      state => state.panels.put("fountain", Panel("Fountain", Map.of_pairs(pairs))),
    )
  }
}

fn stock(edit state: State, glaze: Str, tiles: Size, stocktakes: Size = 0) {
  state.glazes.put(glaze, Glaze { color: "green", tiles, stocktakes })
}

fn hand_out(edit state: State, batch: Batch) {
  state.batches.insert("next", batch)
  stock(edit state, "green-1", 4)
}

test "a cutter claims only shapes they're skilled in" {
  expect is_allowed("amina", state => hand_out(edit state, batch_of("amina")))
  expect not is_allowed("amina", state => hand_out(edit state, batch_of("amina", "kite")))
  expect not is_allowed("badr", state => hand_out(edit state, batch_of("amina")))
}

test "a batch is claimed at its shape's rate and yield" {
  (rate, pieces_per_tile) = each((49, 10), (51, 10), (50, 11))
  expect not is_allowed("amina", state => hand_out(edit state, Batch {
    ..batch_of("amina"),
    rate,
    pieces_per_tile,
  }))
}

test "a batch's tiles come off its own shelf, and no others do" {
  (first, second) = each((5, 5), (3, 5), (5, 4), (4, 4))
  expect not is_allowed("amina", state => {
    hand_out(edit state, batch_of("amina"))
    stock(edit state, "green-1", first)
    stock(edit state, "green-2", second)
  })
}

test "unused tiles go back on the shelf, even when the master counts" {
  (checker, tiles) = (each("laila", "master"), each(5, 6, 7))
  was_allowed = is_allowed(checker, state => {
    count = Count { checker, good: 0, unused_tiles: 1, counted_at: Moment.epoch() }
    state.batches.put("first", Batch { ..batch_of("amina"), count })
    stock(edit state, "green-1", tiles)
  })

  expect was_allowed == (tiles == 6)
}

test "only the master fires tiles or takes stock" {
  (user_id, glaze) = (each("master", "laila"), each("green-1", "green-3"))
  expect is_allowed(user_id, state => stock(edit state, glaze, 9, stocktakes: 1))
    == (user_id == "master")
}

test "a stocktake is recorded, and nothing else passes for one" {
  expect not is_allowed("master", state => stock(edit state, "green-1", 9, stocktakes: each(0, 2)))
  expect not is_allowed("amina", state => {
    hand_out(edit state, batch_of("amina"))
    stock(edit state, "green-1", 4, stocktakes: 1)
  })
}

fn count_none_good(edit state: State, unused_tiles: Size, stocktakes_before: Size) {
  count = Count {
    checker: "master",
    good: 0,
    unused_tiles,
    counted_at: Moment.epoch(),
    stocktakes_before,
  }

  state.batches.put("first", Batch { ..batch_of("amina"), count })
}

test "a correction moves the shelf only if there's been no stocktake since the first count" {
  (stocktakes, recorded, tiles) = (each(1, 2), each(0, 1, 2), each(5, 6))
  var before = sample()
  count_none_good(edit before, unused_tiles: 0, stocktakes_before: 1)
  stock(edit before, "green-1", 5, stocktakes)
  was_allowed = is_allowed_from(before, "master", state => {
    count_none_good(edit state, unused_tiles: 1, stocktakes_before: recorded)
    stock(edit state, "green-1", tiles, stocktakes)
  })

  expect was_allowed == (recorded == 1 and tiles == if stocktakes == 1 { 6 } else { 5 })
}

test "a first count can't pass for one that came before a stocktake" {
  var before = sample()
  stock(edit before, "green-1", 5, stocktakes: 1)
  expect not is_allowed_from(
    before,
    "master",
    state => count_none_good(edit state, unused_tiles: 1, stocktakes_before: 0),
  )
}

test "a count is no more than the tiles could give" {
  good = each(10, 11)
  expect is_allowed("laila", state => accept(edit state, "laila", good)) == (good == 10)
}

test "nobody counts their own batch" {
  expect is_allowed("laila", state => accept(edit state, "laila", 7))
  expect not is_allowed("amina", state => accept(edit state, each("amina", "laila"), 7))
}

test "pieces aren't made up, lost or reserved twice" {
  expect not is_allowed("master", state => state.leftovers.put(stars, each(9, 11)))
  expect not is_allowed("master", state => state.panels.put("fountain", filled("green-1")))
  expect not is_allowed("laila", state => {
    accept(edit state, "laila", 7)
    state.leftovers.put(stars, 10)
  })
}

// The fountain has its ten stars, and ten more are left over.
fn sample_on_offer() -> State {
  var state = sample()
  state.panels.put("fountain", filled("green-1"))
  state
}

// Three of the fountain's stars break, and leftovers replace them.
fn break_three(
  edit state: State,
  listed: WriteOff = WriteOff { panel: "fountain", lot: stars, pieces: 3 },
) {
  _ = state.leftovers.update(stars, left => { left -= 3 })
  state.write_offs.insert("chipped", listed)
}

test "a write-off lists just the pieces that are gone" {
  (glaze, pieces) = (each("green-1", "green-2"), each(2, 3, 4))
  listed = WriteOff { panel: "fountain", lot: Lot { ..stars, glaze }, pieces }
  expect is_allowed_from(sample_on_offer(), "master", state => break_three(edit state, listed))
    == (glaze == "green-1" and pieces == 3)
}

test "a write-off is final, even if the pieces go back among the leftovers" {
  var before = sample_on_offer()
  break_three(edit before)
  pieces = each(0, 2)
  expect not is_allowed_from(before, "master", state => {
    state.leftovers.put(stars, 10 - pieces)
    match Quantity.of(pieces) {
      none => state.write_offs.remove("chipped")
      some(fewer) => _ = state.write_offs.update("chipped", row => { row.pieces = fewer })
    }
  })
}

test "only the master or its setter writes off a panel's pieces, and not once it's set" {
  (user_id, stage) = (each("master", "omar", "said"), each("open", "setting", "set"))
  var before = sample(), fountain = filled("green-1")
  if stage != "open" { fountain.start_setting("omar") }
  if stage == "set" { fountain.finish_setting() }
  before.panels.put("fountain", fountain)
  expect is_allowed_from(before, user_id, state => break_three(edit state))
    == ((user_id, stage) is ("master", "open" | "setting") | ("omar", "setting"))
}

test "only the master writes off leftovers" {
  (user_id, listed) = (each("master", "omar"), WriteOff { panel: none, lot: stars, pieces: 3 })
  expect is_allowed_from(sample_being_set(), user_id, state => break_three(edit state, listed))
    == (user_id == "master")
}

test "a write-off doesn't lower a count, or change a cutter's starting breakage" {
  var before = sample_on_offer()
  accept(edit before, "laila", 7)
  (is_recount, is_written_off) = (each(false, true), each(false, true))
  was_allowed = is_allowed_from(before, "master", state => {
    if is_recount {
      accept(edit state, "master", 4)
    } else {
      _ = state.workers.update("amina", worker => { worker.trades.starting_breakage_percent = 20 })
    }

    if is_written_off { break_three(edit state) }
  })

  expect was_allowed == not is_written_off
}

test "a panel's pieces come from its own glaze batch, which has their color" {
  glaze = each("green-1", "green-2")
  was_allowed = is_allowed("master", state => {
    state.leftovers.remove(stars)
    state.panels.put("fountain", filled(glaze))
  })

  expect was_allowed == (glaze == "green-1")
  expect not is_allowed("master", state => state.panels.put("fountain", ten_stars("white-1")))
}

fn in_march(day: Int) -> panel.Day { time.Date { year: 2027, month: 3, day } }

test "a spare piece doesn't go past an earlier date that lacks it" {
  (day, glaze) = (each(9, 10, 11), each("green-1", "green-2"))
  var before = sample(), rival = ten_stars(glaze), fountain = filled("green-1")
  rival.set_due(in_march(day))
  before.panels.insert("rival", rival)
  is_dated = each(false, true)
  if is_dated { fountain.set_due(in_march(10)) }
  was_allowed = is_allowed_from(before, "master", state => {
    state.leftovers.remove(stars)
    state.panels.put("fountain", fountain)
  })

  expect was_allowed == (glaze == "green-2" or (is_dated and day >= 10))
}

test "a panel that's been set never changes" {
  var before = sample(), fountain = filled("green-1")
  fountain.start_setting("omar")
  fountain.finish_setting()
  before.panels.put("fountain", fountain)
  expect not is_allowed_from(
    before,
    "master",
    state => state.panels.put("fountain", filled("green-1")),
  )
}

test "a canceled panel never changes" {
  var before = sample()
  _ = before.panels.update("fountain", panel => panel.cancel(edit before.leftovers))
  expect not is_allowed_from(
    before,
    "master",
    state => state.panels.put("fountain", ten_stars("green-1")),
  )
}

// Omar is setting the fountain, and there are ten stars of green-2 to spare.
fn sample_being_set() -> State {
  var state = sample(), fountain = filled("green-1")
  fountain.start_setting("omar")
  state.panels.put("fountain", fountain)
  state.leftovers.put(Lot { ..stars, glaze: "green-2" }, 10)
  state
}

test "only its setter or the master gives back a panel or finishes it" {
  (user_id, is_finished) = (each("omar", "master", "said"), each(true, false))
  was_allowed = is_allowed_from(sample_being_set(), user_id, state => {
    _ = state.panels.update("fountain", panel => if is_finished {
      panel.finish_setting()
    } else {
      panel.give_back()
    })
  })

  expect was_allowed == (user_id != "said")
}

test "a setter's panel isn't emptied, swapped or handed to another setter" {
  expect not is_allowed_from(sample_being_set(), "master", state => {
    state.panels.put("fountain", ten_stars("green-1"))
    state.leftovers.put(stars, 20)
  })

  expect not is_allowed_from(sample_being_set(), "master", state => {
    state.panels.put("fountain", filled("green-2"))
    state.leftovers.remove(Lot { ..stars, glaze: "green-2" })
    state.leftovers.put(stars, 20)
  })

  expect not is_allowed_from(sample_being_set(), "master", state => {
    var fountain = filled("green-1")
    fountain.start_setting("said")
    if each(true, false) { fountain.finish_setting() }
    state.panels.put("fountain", fountain)
  })
}

test "a setter's panel is sent back only by its own write-off that the leftovers can't replace" {
  (spare, listed_for, is_dated) = (each(2, 3), each("fountain", "wall"), each(false, true))
  var before = sample_being_set()
  before.panels.insert("wall", ten_stars("green-2"))
  before.leftovers.put(stars, spare)
  was_allowed = is_allowed_from(before, "master", state => {
    var fountain = state.panel("fountain")
    fountain.give_back()
    fountain.release(star, 3, edit state.leftovers)
    if is_dated { fountain.set_due(in_march(15)) }
    state.panels.put("fountain", fountain)
    break_three(edit state, WriteOff { panel: listed_for, lot: stars, pieces: 3 })
  })

  expect was_allowed == (spare == 2 and listed_for == "fountain" and not is_dated)
}

test "a setter's panel doesn't get a date" {
  expect not is_allowed_from(sample_being_set(), "master", state => {
    var fountain = filled("green-1")
    fountain.set_due(in_march(15))
    state.panels.put("fountain", fountain)
  })
}

test "a setter's panel doesn't get a glaze batch as the master's choice" {
  var before = sample(), fountain = Panel("Fountain", Map.of_pairs([(star, 10)]))
  fountain.plan_glaze("green", "green-1")
  fountain.reserve(star, edit before.leftovers)
  fountain.start_setting("omar")
  before.panels.put("fountain", fountain)
  expect not is_allowed_from(
    before,
    "master",
    state => state.panels.put("fountain", filled("green-1")),
  )
}

test "a cutter earns exactly the pieces accepted, at the batch's rate" {
  (pieces, earned) = each((7, 349), (7, 351), (6, 350))
  expect not is_allowed("laila", state => {
    accept(edit state, "laila", 7)
    state.ledgers.put("amina", Ledger { pieces, earned })
  })

  expect not is_allowed("master", state => state.batches.put("first", Batch {
    ..batch_of("amina"),
    rate: 1,
  }))
}

fn pay_amina(edit state: State, amount: Amount, recorded: Int) {
  state.payouts.insert("payday", Payout { cutter: "amina", amount, paid_at: Moment.epoch() })
  state.ledgers.put("amina", Ledger { ..state.ledger("amina"), paid: recorded })
}

test "a payout is recorded in full, and is never more than what's owed" {
  var before = sample()
  accept(edit before, "laila", 7)
  expect is_allowed_from(before, "master", state => pay_amina(edit state, 350, 350))
  expect not is_allowed_from(before, "master", state => pay_amina(edit state, 351, 351))
  expect not is_allowed_from(before, "master", state => pay_amina(edit state, 350, 0))
}

fn rewrite_payout(edit state: State, amount: Amount, is_void: Bool, recorded: Int) {
  voided_at: Moment? = if is_void { Moment.epoch() } else { none }
  state.payouts.put("payday", Payout {
    cutter: "amina",
    amount,
    paid_at: Moment.epoch(),
    voided_at,
  })

  state.ledgers.put("amina", Ledger { ..state.ledger("amina"), paid: recorded })
}

test "only the master voids a payout, which keeps its amount and comes off the ledger in full" {
  var before = sample()
  accept(edit before, "laila", 7)
  pay_amina(edit before, 350, 350)
  (user_id, amount, recorded) = (each("master", "amina"), each(350, 35), each(0, 35, 350))
  expect is_allowed_from(
    before,
    user_id,
    state => rewrite_payout(edit state, amount, true, recorded),
  ) == (user_id == "master" and amount == 350 and recorded == 0)
  expect not is_allowed_from(before, "master", state => rewrite_payout(edit state, 35, false, 35))
}

test "a void payout stays void, and stays on the books" {
  var before = sample()
  accept(edit before, "laila", 7)
  rewrite_payout(edit before, 350, true, 0)
  expect not is_allowed_from(before, "master", state => rewrite_payout(edit state, 350, false, 350))
  expect not is_allowed_from(before, "master", state => state.payouts.remove("payday"))
}
