// Runs random days in the workshop, and compares what the server shows with books that are kept
// here from SPEC.md's words. The books say what must never happen, and the model says exactly what
// should. Neither calls the server's own code.
import json { Json }
import sim
import server/scenarios { TestClient, kill, start }
import ./days { Color, DayOfMarch, Losses, Shape, Sketch, Step }
import ./model { Hands, Model }
import ./seen {
  SeenBatch, SeenCount, SeenGlaze, SeenLeftover, SeenLine, SeenNeeds, SeenPanel, SeenPay,
  SeenPayout, SeenSchedule, SeenWriteOff,
}
import ./scenes {
  add_glaze, add_master, claim_batch, delete_due, hire, id_of, log_in, put_due, put_shape,
  with_server, write_off, write_off_leftovers,
}

data Items<T> { items: List<T> }
Items<T: Json> is Json

data Pieces { shape: Text, color: Text, count: Int }
data Repeat { motif: Text, count: Int }
data Design is Json { pieces: List<Pieces> = [], motifs: List<Repeat> = [] }

// The tiles that the master last entered for a glaze batch. Times are numbers of steps.
data Stock { tiles: Int, taken_at: Int }

data Work {
  batch: SeenBatch,
  rate: Int,
  claimed_at: Int,
  returned_at: Int = 0,  // when it was first counted, which is when its unused tiles came back
  count: SeenCount? = none,
}

data Payout { id: Text, cutter: Text, amount: Int, is_void: Bool = false }

type Cutter { client: TestClient, hands: Hands }

fn Cutter.new(
  master: TestClient,
  name: Str,
  skills: [Shape],
  breakage: Int,
  limit: Int,
  pace: Int,
) -> Cutter {
  names: List<Text> = skills.map(shape => Text(shape.name))
  trades = json.object()
    .put("skills", names)
    .put("starting_breakage_percent", breakage)
    .put("max_batch_pieces", limit)
    .put("good_pieces_per_day", pace)
  client = hire(master, name, trades.finish())
  Cutter {
    hands: Hands { id: id_of(client), skills: names, starting_breakage: breakage, limit, pace },
    client,
  }
}

type Books {
  master: TestClient,
  cutters: List<Cutter> = [],
  setter: TestClient,
  rates: Map<Text, Int> = Map(),      // by shape
  shelves: Map<Text, Stock> = Map(),  // by glaze batch
  now: Int = 0,
  motifs: Map<Text, Design> = Map(),
  panels: Map<Text, Design> = Map(),
  work: List<Work> = [],
  payouts: List<Payout> = [],
  taken: Map<Text, SeenPanel> = Map(),      // panels as their setter should still have them
  chosen: Map<(Text, Text), Text> = Map(),  // the master's glaze batches, by panel and color
  model: Model = Model(),
}

// Starts with some work in the queue, so that every step has something to act on.
fn Books.new() -> Books {
  master = log_in("master")
  var books = Books { setter: hire(master, "omar", `{"is_setter":true}`), master }
  books.set_terms(:star, per_tile: 4, rate: 50)
  books.set_terms(:kite, per_tile: 6, rate: 20)
  books.set_terms(:square, per_tile: 1, rate: 0)
  books.cutters = [
    Cutter(master, "amina", Shape.all, breakage: 0, limit: 200, pace: 5),
    Cutter(master, "badr", [:star, :kite], breakage: 40, limit: 200, pace: 7),
    Cutter(master, "driss", [:kite, :square], breakage: 10, limit: 5, pace: 3),
  ]

  books.fire(:green, 12)
  books.fire(:blue, 4)
  books.add_motif(Sketch { first: :pieces(:star, :green, 3) })
  books.enter(Sketch { first: :motif(0, 1), second: :pieces(:kite, :green, 2) })
  books.enter(Sketch { first: :pieces(:star, :green, 9), second: :pieces(:kite, :blue, 7) })
  books
}

fn Books.list<T: Json + Owned>(self, path: Str) -> List<T> {
  separator = if path.contains("?") { "&" } else { "?" }
  take json.decode<Items<T>>(@master.get("{path}{separator}limit=200").body).items
}

fn nth<T: Copy>(rows: [T], pick: Int) -> T { rows[pick % rows.size] }

// Usually picks a panel with this status, so that the step isn't just refused.
fn Books.panel_id(self, pick: Int, status: Str) -> Text {
  suitable = @list<SeenPanel>("/panels?status={status}")
  if suitable.is_empty() or pick >= 6 { nth(@panels.keys(), pick) } else { nth(suitable, pick).id }
}

fn Books.set_terms(edit self, shape: Shape, per_tile: Int, rate: Int) {
  expect put_shape(@master, shape.name, per_tile, rate).status() == 200
  @rates[shape.name] = rate
  @model.set_yield(shape.name, per_tile)
}

fn Books.fire(edit self, color: Color, tiles: Int) {
  name = "{color.name}-{@shelves.size}"
  expect add_glaze(@master, name, color.name, tiles).status() == 201
  @shelves[name] = Stock { tiles, taken_at: @now }
  @model.set_tiles(name, color.name, tiles)
}

fn Books.stocktake(edit self, glaze: Str, tiles: Int) {
  form = json.object().put("tiles", tiles).finish()
  expect @master.put("/glazes/{glaze}/tiles", form).status() == 200
  @shelves[glaze] = Stock { tiles, taken_at: @now }
  @model.set_tiles(glaze, glaze.cut('-').0, tiles)
}

// What's really on a shelf: the tiles that the master last saw there, less those that have been
// carried off since, and with those that have been carried back. A correction carries nothing.
fn Books.tiles_on(self, glaze: Str) -> Int {
  Stock { tiles, taken_at } = @shelves[glaze]
  cut = @work.filter(work => work.batch.glaze == glaze)
  tiles
    - cut.filter(work => work.claimed_at > taken_at).sum(work => work.batch.tiles)
    + cut.filter(work => work.returned_at > taken_at).sum(work => work.count?.unused_tiles else 0)
}

fn Books.design(self, sketch: Sketch) -> Design {
  var design = Design {}
  for part in sketch.parts() {
    match part {
      :pieces(shape, color, count) =>
        design.pieces.push(Pieces { shape: shape.name, color: color.name, count })
      :motif(pick, count) => design.motifs.push(Repeat { motif: nth(@motifs.keys(), pick), count })
    }
  }

  design
}

// Counts one kind of piece by going down through the motifs every time.
fn Books.pieces_in(self, design: Design, shape: Str, color: Str) -> Int {
  design.pieces.filter(part => part.shape == shape and part.color == color).sum(part => part.count)
    + design.motifs.sum(part => part.count * @pieces_in(@motifs[part.motif], shape, color))
}

fn Books.add_motif(edit self, sketch: Sketch) {
  (name, design) = ("motif-{@motifs.size}", @design(sketch))
  form = json.object().put("name", name).put("design", design).finish()
  expect @master.post("/motifs", form).status() == 201
  @motifs[name] = design
}

fn in_march(day: DayOfMarch?) -> Text? { "2027-03-0{try day}" }

data NewPanel is Json { title: Text, design: Design, due: Text? }

fn Books.enter(edit self, sketch: Sketch, due: Text? = none) {
  design = @design(sketch)
  form = json.encode(NewPanel { title: "Panel", design, due })
  panel = json.decode<SeenPanel>(@master.post("/panels", form).body)
  @panels[panel.id] = design
  @model.enter(panel, due)
}

// No panel loses a piece by it.
fn Books.set_due(edit self, id: Str, due: Text?) {
  before = @list<SeenPanel>("/panels")
  reply = if due is some(day) { put_due(@master, id, day) } else { delete_due(@master, id) }
  expect reply.status() == @model.set_due(id, due)
  @audit_none_lost(before)
}

fn Books.audit_none_lost(self, before: [SeenPanel]) {
  for at, panel in @list<SeenPanel>("/panels") {
    expect before[at].kit.all(line => held(panel, line) >= line.reserved)
  }
}

// Returns the first date by which the panels lack more of a lot than is expected, if there's one.
fn Books.first_gap(self, panels: [SeenPanel], glaze: Str, shape: Str) -> Text? {
  var expected = @work
    .filter(work => work.count is none and work.batch.glaze == glaze and work.batch.shape == shape)
    .sum(work => work.batch.pieces * (100 - work.batch.expected_breakage_percent) / 100)
  for panel in panels.sorted_by(panel => panel.date()) {
    expected -= panel.kit
      .filter(line => line.glaze == glaze and line.shape == shape)
      .sum(line => line.needed - line.reserved)
    if expected < 0 { return panel.date() }
  }

  none
}

// The batch takes no tile that an earlier date needs, and nothing that the cutter could have cut
// instead is wanted by an earlier date.
fn Books.audit_claim(self, batch: SeenBatch, skills: [Text]) {
  panels = @list<SeenPanel>("/panels?status=cutting")
  served = @first_gap(panels, batch.glaze, batch.shape) else panic("a batch is for a gap")
  expect @tiles_on(batch.glaze) - batch.tiles >= @model.tiles_needed_before(served, batch.glaze)
  for glaze in @shelves.keys() {
    for shape in skills {
      date = @first_gap(panels, glaze, shape) else continue
      expect served <= date or @tiles_on(glaze) <= @model.tiles_needed_before(date, glaze)
    }
  }
}

fn Books.claim_work(edit self, cutter: Int) -> Bool {
  reply = claim_batch(@cutters[cutter].client)
  expected = @model.claim_work(@cutters[cutter].hands)
  expect reply.status() == if expected is none { 409 } else { 201 }
  if expected is none { return false }

  batch = json.decode<SeenBatch>(reply.body)
  expect SeenBatch { ..batch, id: "" } == expected
  expect batch.tiles >= 1 and @cutters[cutter].hands.skills.has(batch.shape)
  @audit_claim(batch, @cutters[cutter].hands.skills)
  @work.push(Work { batch, rate: @rates[batch.shape], claimed_at: @now })
  true
}

// Returns the positions in `work` of the batches that have been counted, or of those that haven't.
fn Books.batches(self, are_counted: Bool) -> List<Int> {
  List.filled_by(@work.size, at => at).filter(at => (@work[at].count is not none) == are_counted)
}

// Counts a batch, or corrects its count if it has one.
fn Books.count(edit self, at: Int, losses: Losses) {
  Work { batch, count: earlier, .. } = @work[at]
  unused_tiles = min(losses.unused_tiles, batch.tiles)
  cut = batch.pieces / batch.tiles * (batch.tiles - unused_tiles)
  count = SeenCount { good: max(cut - losses.broken, 0), unused_tiles }

  method = if earlier is none { "POST" } else { "PUT" }
  reply = @master.call(method, "/batches/{batch.id}/count", json.encode(count))
  if @model.count(at, count) is some(code) {
    expect earlier is not none and reply.text_at("error") == code
    return
  }

  expect reply.status() == 200
  if earlier is none { @work[at].returned_at = @now }
  @work[at].count = count
}

fn Books.earned(self, cutter: Cutter) -> Int {
  @work
    .filter(work => work.batch.cutter == cutter.hands.id)
    .sum(work => work.accepted() * work.rate)
}

fn Work.accepted(self) -> Int { @count?.good else 0 }

fn Books.owed(self, cutter: Cutter) -> Int {
  standing = @payouts.filter(payout => payout.cutter == cutter.hands.id and not payout.is_void)
  @earned(cutter) - standing.sum(payout => payout.amount)
}

fn Books.pay_out(edit self, at: Int, quarters: Int) {
  owed = @owed(@cutters[at])
  amount = max(owed * quarters / 4, 1)
  form = json.object().put("amount_centimes", amount).finish()
  reply = @master.post("/workers/{@cutters[at].hands.id}/payouts", form)
  expect reply.status() == if amount <= owed { 201 } else { 409 }
  if amount <= owed {
    @payouts.push(Payout { id: reply.text_at("id"), cutter: @cutters[at].hands.id, amount })
  }
}

fn Books.void_payout(edit self, at: Int) {
  reply = @master.post("/payouts/{@payouts[at].id}/void", "")
  expect reply.status() == if @payouts[at].is_void { 409 } else { 200 }
  @payouts[at].is_void = true
}

fn Books.cancel(edit self, id: Str) {
  expect @master.post("/panels/{id}/cancel", "").status() == @model.cancel(id)
}

fn Books.reglaze(edit self, id: Str, glaze: Str) {
  form = json.object().put("glaze", glaze).finish()
  reply = @master.put("/panels/{id}/glaze", form)
  expect reply.status() == @model.reglaze(id, glaze)
  if reply.status() == 200 and reply.text_at("status") is "cutting" | "offered" {
    @chosen[(id, glaze.cut('-').0)] = glaze
  }
}

fn Books.take_panel(edit self, id: Str) {
  reply = @setter.post("/panels/{id}/take", "")
  expect reply.status() == @model.move_panel(id, from: "offered", to: "setting")
  if reply.status() == 200 { @taken[id] = json.decode<SeenPanel>(reply.body) }
}

// Has the setter give a panel back or finish it, which they can do only while they're setting it.
fn Books.put_down(edit self, id: Str, is_finished: Bool) {
  reply = @setter.post("/panels/{id}/{if is_finished { "finish" } else { "give-back" }}", "")
  expect reply.status() == match @taken.get(id) {
    none => 403
    some(panel) => if panel.status == "setting" { 200 } else { 409 }
  }

  if reply.status() != 200 { return }
  _ = @model.move_panel(id, from: "setting", to: if is_finished { "set" } else { "offered" })
  if is_finished { @taken[id].status = "set" } else { _ = @taken.swap_remove(id) }
}

// Usually picks a line that has pieces, so that the step isn't just refused. No other line loses a
// piece by it.
fn Books.write_off(edit self, panel_pick: Int, line_pick: Int, pieces: Int, is_by_setter: Bool) {
  before = @list<SeenPanel>("/panels")
  stocked = before.filter(panel => panel.kit.any(line => line.reserved > 0))
  panel = nth(if stocked.is_empty() or panel_pick == 7 { before } else { stocked }, panel_pick)
  lines = panel.kit.filter(line => line.reserved > 0)
  broken = nth(if lines.is_empty() or line_pick == 7 { panel.kit } else { lines }, line_pick)

  spare = @list<SeenLeftover>("/leftovers")
    .filter(left => left.glaze == broken.glaze and left.shape == broken.shape)
    .sum(left => left.pieces)
  caller = if is_by_setter { @setter } else { @master }
  reply = write_off(caller, panel.id, broken.shape, broken.color, pieces)
  if is_by_setter and not @taken.has(panel.id) {
    expect reply.status() == 403
  } else if @model.write_off(panel.id, broken.shape, broken.color, pieces) is some(code) {
    expect reply.status() == 409 and reply.text_at("error") == code
  } else {
    expect json.decode<SeenPanel>(reply.body) == @model.panels.first_where(it => it.id == panel.id)
    if pieces > spare { _ = @taken.swap_remove(panel.id) }
  }

  for at, now in @list<SeenPanel>("/panels") {
    for line in before[at].kit {
      lost = if now.id == panel.id and line == broken { pieces } else { 0 }
      expect held(now, line) >= line.reserved - lost
    }
  }
}

// Usually picks a lot that has leftovers. No panel loses a piece by it.
fn Books.write_off_leftovers(edit self, pick: Int, pieces: Int) {
  before = @list<SeenPanel>("/panels")
  lots = @list<SeenLeftover>("/leftovers").map(left => (left.glaze, left.shape))
  (glaze, shape) = nth(lots + [(nth(@shelves.keys(), pick), "star")], pick)
  reply = write_off_leftovers(@master, glaze, shape, pieces)
  if @model.write_off_leftovers(glaze, shape, pieces) is some(listed) {
    expect reply.status() == 200 and json.decode<SeenWriteOff>(reply.body) == listed
  } else {
    expect reply.status() == 409 and reply.text_at("error") == "too_few_leftovers"
  }

  @audit_none_lost(before)
}

fn Books.run(edit self, step: Step) {
  @now += 1
  match step {
    :set_terms(shape, per_tile, rate) => @set_terms(shape, per_tile, rate)
    :fire(color, tiles) => @fire(color, tiles)
    :stocktake(glaze, tiles) => @stocktake(nth(@shelves.keys(), glaze), tiles)
    :add_motif(sketch) => @add_motif(sketch)
    :enter(sketch) => @enter(sketch)
    :enter_dated(sketch, day) => @enter(sketch, in_march(day))
    :set_due(panel, day) => @set_due(nth(@panels.keys(), panel), in_march(day))
    :claim_work(cutter) => _ = @claim_work(cutter % @cutters.size)
    :check_work(batch, losses) => if not @batches(are_counted: false).is_empty() or @claim_work(0) {
      @count(nth(@batches(are_counted: false), batch), losses)
    }
    :recount(batch, losses) => if not @batches(are_counted: true).is_empty() {
      @count(nth(@batches(are_counted: true), batch), losses)
    }
    :pay_out(cutter, quarters) => @pay_out(cutter % @cutters.size, quarters)
    :void_payout(payout) => if not @payouts.is_empty() { @void_payout(payout % @payouts.size) }
    :cancel(panel) => @cancel(nth(@panels.keys(), panel))
    :reglaze(panel, glaze) => @reglaze(nth(@panels.keys(), panel), nth(@shelves.keys(), glaze))
    :take_panel(panel) => @take_panel(@panel_id(panel, "offered"))
    :give_back(panel) => @put_down(@panel_id(panel, "setting"), is_finished: false)
    :finish(panel) => @put_down(@panel_id(panel, "setting"), is_finished: true)
    :write_off(panel, line, pieces, is_by_setter) => @write_off(panel, line, pieces, is_by_setter)
    :write_off_leftovers(lot, pieces) => @write_off_leftovers(lot, pieces)
    :replace_master => {
      successor = add_master("master-{@now}")
      expect successor.post("/masters/{@master.name}/dismiss", "").status() == 204
      @master = successor
    }
    :crash => {
      kill()
      start([])
    }
  }
}

fn Books.audit(self) {
  (panels, leftovers) = (@list<SeenPanel>("/panels"), @list<SeenLeftover>("/leftovers"))
  expect panels.map(panel => panel.id) == @panels.keys()
  for panel in panels { @audit_panel(panel, leftovers) }
  @audit_pieces(panels, leftovers)
  @audit_pay()
  expect Map.of(@list<SeenGlaze>("/glazes"), glaze => (glaze.name, glaze.tiles))
    == Map.of(@shelves.keys(), glaze => (glaze, @tiles_on(glaze)))
}

fn Books.compare_with_model(self) {
  expect @list<SeenPanel>("/panels") == @model.panels
  for status in ["cutting", "offered", "setting", "set", "canceled"] {
    expect @list<SeenPanel>("/panels?status={status}")
      == @model.panels.filter(panel => panel.status == status)
  }

  expect @list<SeenWriteOff>("/write-offs") == @model.write_offs

  var needs = json.decode<SeenNeeds>(@master.get("/tile-needs").body)
  needs.glazes.sort_by(need => need.glaze[..])
  needs.to_fire.sort_by(firing => firing.color[..])
  expect needs == @model.tile_needs(Color.all.map(color => Text(color.name)))
  expect json.decode<SeenSchedule>(@master.get("/schedule?from=2027-03-01").body).panels
    == @model.schedule(@cutters.map(cutter => cutter.hands))
}

fn Books.audit_panel(self, panel: SeenPanel, leftovers: [SeenLeftover]) {
  for shape in Shape.all {
    for color in Color.all {
      lines = panel.kit.filter(line => line.shape == shape.name and line.color == color.name)
      expect lines.sum(line => line.needed) == @pieces_in(@panels[panel.id], shape.name, color.name)
    }
  }

  is_whole = panel.kit.all(line => line.reserved == line.needed)
  expect is_whole == (panel.status is "offered" | "setting" | "set")
  expect @taken.get(panel.id) == if panel.status is "setting" | "set" { some(panel) } else { none }

  for line in panel.kit {
    expect panel.kit.all(other => other.color != line.color or other.glaze == line.glaze)
    if line.glaze is none or panel.status == "canceled" { expect line.reserved == 0 }
    glaze = line.glaze else continue
    expect glaze.starts_with(line.color)

    // No panel waits for a piece that's lying spare.
    if panel.status == "cutting" and line.reserved < line.needed {
      expect not leftovers.any(left => left.glaze == glaze and left.shape == line.shape)
    }
  }
}

fn Books.audit_pieces(self, panels: [SeenPanel], leftovers: [SeenLeftover]) {
  var unplaced = Map<(Text, Text), Int>()  // by glaze batch and shape
  for work in @work {
    unplaced.get_or_insert((work.batch.glaze, work.batch.shape), 0) += work.accepted()
  }

  for left in leftovers {
    unplaced.get_or_insert((left.glaze, left.shape), 0) -= left.pieces
  }

  for gone in @list<SeenWriteOff>("/write-offs") {
    unplaced.get_or_insert((gone.glaze, gone.shape), 0) -= gone.pieces
  }

  for line in panels.flat_map(panel => panel.kit) {
    unplaced.get_or_insert((line.glaze else continue, line.shape), 0) -= line.reserved
  }

  expect unplaced.all((_, pieces) => pieces == 0)
}

// Whether a line lacks more than its glaze batch can still give, if these pieces turn up too.
fn Books.falls_short(self, line: SeenLine, extra: Int) -> Bool {
  glaze = line.glaze else return true
  @tiles_on(glaze) == 0 and line.reserved + extra < line.needed
}

// The pieces that would come of a line's uncounted batches if none broke.
fn Books.being_cut(self, line: SeenLine) -> Int {
  @work
    .filter(work => work.batch.glaze == line.glaze and work.batch.shape == line.shape)
    .sum(work => if work.count is none { work.batch.pieces } else { 0 })
}

// The pieces of the same lot as `wanted` that a panel has gained since `before`.
fn gained(panel: SeenPanel, before: [SeenPanel], wanted: SeenLine) -> Int {
  had = before.filter(was => was.id == panel.id).sum(was => held(was, wanted))
  max(held(panel, wanted) - had, 0)
}

fn held(panel: SeenPanel, wanted: SeenLine) -> Int {
  panel.kit
    .filter(line => line.glaze == wanted.glaze and line.shape == wanted.shape)
    .sum(line => line.reserved)
}

// No panel is left stranded for want of pieces that have just gone to others that are stranded too,
// unless those have an earlier date.
fn Books.audit_waste(self, before: [SeenPanel]) {
  stranded = @list<SeenPanel>("/panels?status=cutting")
    .filter(panel => panel.kit.any(line => @falls_short(line, @being_cut(line))))
  for panel in stranded {
    others = stranded.filter(other => other.id != panel.id and other.date() >= panel.date())
    expect panel.kit.any(line => @falls_short(line, others.sum(it => gained(it, before, line))))
  }
}

// A panel has the glaze batch that the master chose. Otherwise it has any that it had pieces from,
// unless a correction has taken those back, or they've all been written off.
fn Books.audit_glazes(self, before: [SeenPanel], step: Step, broken: [SeenWriteOff]) {
  for at, panel in @list<SeenPanel>("/panels").first_items(before.size) {
    for i, line in panel.kit {
      had = before[at].kit[i]
      lost = broken
        .filter(row => row.panel == panel.id and row.glaze == had.glaze and row.shape == had.shape)
        .sum(row => row.pieces)
      if @chosen.get((panel.id, line.color)) is some(glaze) {
        expect line.glaze == glaze
      } else if had.reserved > lost and step is not :recount(_, _) {
        expect line.glaze == had.glaze
      }
    }
  }
}

fn Books.audit_pay(self) {
  pay = @list<SeenPay>("/pay")
  for cutter in @cutters {
    rows = pay.filter(row => row.cutter == cutter.hands.id)
    expect rows.sum(row => row.pieces_accepted)
      == @work.filter(work => work.batch.cutter == cutter.hands.id).sum(work => work.accepted())
    expect rows.sum(row => row.earned_centimes) == @earned(cutter)
    expect rows.sum(row => row.owed_centimes) == @owed(cutter)

    listed = @list<SeenPayout>("/workers/{cutter.hands.id}/payouts").map(row => Payout {
      id: row.id,
      cutter: cutter.hands.id,
      amount: row.amount_centimes,
      is_void: row.voided_at is not none,
    })

    expect listed.reversed() == @payouts.filter(payout => payout.cutter == cutter.hands.id)
  }
}

// With tiles to spare and steady hands, the queue has to finish every panel.
fn Books.work_until_done(edit self) {
  for shape in Shape.all { @set_terms(shape, per_tile: 12, rate: 1) }
  for color in Color.all { @fire(color, 1_000_000) }
  for glaze in @shelves.keys() { @stocktake(glaze, 1_000_000) }
  @now += 1
  while not @batches(are_counted: false).is_empty() or @claim_work(0) {
    @count(@batches(are_counted: false)[0], Losses { broken: 0, unused_tiles: 0 })
  }

  expect @list<SeenPanel>("/panels").all(panel => panel.status != "cutting")
}

fn run_day(steps: [Step]) {
  with_server(() => {
    var books = Books()
    for step in steps {
      before = books.list<SeenPanel>("/panels")
      written_off = books.model.write_offs.size
      books.run(step)
      books.audit()
      books.audit_waste(before)
      books.audit_glazes(before, step, books.model.write_offs[written_off..])
      books.compare_with_model()

      // However glaze batches were chosen, no dated panel is left waiting on later work's tiles.
      expect books.model.has_claim_since_choosing or not books.model.could_rush()
    }

    books.work_until_done()
    books.audit()
  })
}

type Steps = List<Step> where it.size <= 20

test "the books and the model agree at every step, and every panel can be finished" (steps: Steps)
    with scenarios {
  set_time_limit(5m)
  run_day(steps)
}

test "the books and the model agree all through a long day" (seed: sim.Seed) with scenarios {
  set_time_limit(5m)
  run_day(days.long_day(seed, 80))
}

test "the books and the model agree when a glaze batch runs out" (seed: sim.Seed) with scenarios {
  set_time_limit(5m)
  run_day(days.lean_day(seed))
}

test "the books and the model agree when counts are corrected around stocktakes" (seed: sim.Seed)
    with scenarios {
  set_time_limit(5m)
  run_day(days.muddled_day(seed))
}

test "the books and the model agree when panels let go of glaze batches" (seed: sim.Seed)
    with scenarios {
  set_time_limit(5m)
  run_day(days.short_day(seed))
}

test "the books and the model agree when panels have dates" (seed: sim.Seed) with scenarios {
  set_time_limit(5m)
  undated = each(days.long_day(seed, 50), days.lean_day(seed), days.short_day(seed))
  run_day(days.dated_day(seed, undated))
}

test "the books and the model agree when rush orders take tiles" (seed: sim.Seed) with scenarios {
  set_time_limit(5m)
  run_day(days.rushed_day(seed))
}

test "the books and the model agree when dated panels push each other out" (seed: sim.Seed)
    with scenarios {
  set_time_limit(5m)
  run_day(days.crowded_day(seed))
}

test "the books and the model agree when dates share a low shelf" (seed: sim.Seed) with scenarios {
  set_time_limit(5m)
  run_day(days.tight_day(seed))
}

test "the books and the model agree when pieces are written off" (seed: sim.Seed) with scenarios {
  set_time_limit(5m)
  steps = days.clumsy_day(seed)
  run_day(if each(false, true) { days.dated_day(seed, steps) } else { steps })
}
