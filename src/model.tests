// A slow, plain workshop, written from NOTES.md. It works out each figure afresh, and says exactly
// what the server should do. It mustn't call the server's code, or one slip would change both.
import time
import ./seen {
  SeenBatch, SeenCount, SeenFiring, SeenForecast, SeenGlaze, SeenLine, SeenNeed, SeenNeeds,
  SeenPanel, SeenWriteOff,
}

pub data Hands { id: Text, skills: List<Text>, starting_breakage: Int, limit: Int, pace: Int }

data Job { batch: SeenBatch, count: SeenCount? = none, is_before_stocktake: Bool = false }

pub type Model {
  per_tile: Map<Text, Int> = Map(),  // by shape
  glazes: Map<Text, SeenGlaze> = Map(),
  pub readonly panels: List<SeenPanel> = [],  // from the oldest
  jobs: List<Job> = [],
  pub readonly write_offs: List<SeenWriteOff> = [],
  masters_choices: Set<(Int, Text)> = Set(),  // a panel's position, and a color
  pub readonly has_claim_since_choosing: Bool = false,
}

pub fn Model.new() -> Model { Model {} }

fn lacks(line: SeenLine) -> Int { line.needed - line.reserved }

fn Model.lines_of(self, positions: [Int]) -> List<SeenLine> {
  positions.flat_map(at => @panels[at].kit)
}

fn Model.with_status(self, status: Str) -> List<Int> {
  List.filled_by(@panels.size, at => at).filter(at => @panels[at].status == status)
}

fn Model.jobs_in(self, glaze: Text?, shape: Str) -> List<Job> {
  @jobs.filter(job => job.batch.glaze == glaze and job.batch.shape == shape)
}

fn in_lot(lines: [SeenLine], glaze: Text?, shape: Str) -> List<SeenLine> {
  lines.filter(line => line.glaze == glaze and line.shape == shape)
}

fn Model.left_over(self, glaze: Text?, shape: Str) -> Int {
  @jobs_in(glaze, shape).sum(job => job.count?.good else 0)
    - in_lot(@panels.flat_map(panel => panel.kit), glaze, shape).sum(line => line.reserved)
    - @write_offs.filter(row => row.glaze == glaze and row.shape == shape).sum(row => row.pieces)
}

fn Model.coming(self, glaze: Text?, shape: Str) -> Int {
  @jobs_in(glaze, shape)
    .filter(job => job.count is none)
    .sum(job => job.batch.pieces * (100 - job.batch.expected_breakage_percent) / 100)
}

fn Model.tiles_on(self, glaze: Text?) -> Int { @glazes[glaze else return 0].tiles }

fn Model.dates(self) -> List<Text> { Set.of(@panels.map(panel => panel.date())).keys().sorted() }

// Returns the positions of the panels that lack pieces, in the order that they're served.
fn Model.queue(self) -> List<Int> { @dates().flat_map(date => @queue_on(date)) }

fn Model.queue_on(self, date: Str) -> List<Int> {
  (moving, stuck) = @moving_and_stuck(date)
  moving + stuck
}

fn Model.moving_and_stuck(self, date: Str) -> (List<Int>, List<Int>) {
  earlier = @with_status("cutting").filter(at => @panels[at].date() < date)
  same_date = @with_status("cutting").filter(at => @panels[at].date() == date)
  var moving = List<Int>(), stuck = List<Int>()
  for at in same_date.sorted_by(at => (@panels[at].kit.sum(lacks), at)) {
    is_stuck = @panels[at].kit.filter(line => lacks(line) > 0).any(line => {
      wanted = lacks(line) + in_lot(@lines_of(earlier + moving), line.glaze, line.shape).sum(lacks)
      spare = max(@left_over(line.glaze, line.shape), 0)  // A lower count overdraws it at first.
      @tiles_on(line.glaze) == 0 and wanted > spare + @coming(line.glaze, line.shape)
    })

    if is_stuck { stuck.push(at) } else { moving.push(at) }
  }

  (moving, stuck)
}

// With no cutter, this is the whole workshop's figure.
fn Model.breakage(self, shape: Str, cutter: Hands?) -> Int {
  var cut = List<(Int, Int)>()  // pieces tried, and good ones
  for Job { batch, count, .. } in @jobs {
    if batch.shape != shape or (cutter is some(hands) and batch.cutter != hands.id) { continue }
    found = count else continue
    tried = batch.pieces - batch.pieces / batch.tiles * found.unused_tiles
    if tried > 0 { cut.push((tried, found.good)) }
  }

  tried = 100 + cut.last_items(10).sum(pair => pair.0)
  broken = (cutter?.starting_breakage else 10) + cut.last_items(10).sum(pair => pair.0 - pair.1)
  var percent = 0
  while percent < 90 and percent * tried < 100 * broken { percent += 1 }
  percent
}

fn Model.tiles_to_get(self, pieces: Int, shape: Str, cutter: Hands? = none) -> Int {
  good_percent = 100 - @breakage(shape, cutter)
  var tiles = 0
  while tiles * @per_tile[shape] * good_percent < pieces * 100 { tiles += 1 }
  tiles
}

// The pieces of one shape that the queue still has to have cut from a glaze batch.
fn Model.to_cut(self, glaze: Text, shape: Str) -> Int {
  lacking = in_lot(@lines_of(@with_status("cutting")), glaze, shape).sum(lacks)
  max(lacking - @coming(glaze, shape) - @left_over(glaze, shape), 0)
}

fn Model.tiles_needed(self, glaze: Text) -> Int {
  @per_tile.keys().sum(shape => @tiles_to_get(@to_cut(glaze, shape), shape))
}

// What tile needs would show if the queue had only the panels that are due before this date.
pub fn Model.tiles_needed_before(self, date: Str, glaze: Text) -> Int {
  var trial = copy self
  for edit panel in trial.panels {
    if panel.date() >= date { panel.status = "left out" }
  }

  trial.tiles_needed(glaze)
}

fn Model.give_glaze(edit self, at: Int, glaze: Text) {
  color = @glazes[glaze].color
  for edit line in @panels[at].kit {
    if line.color == color { line = SeenLine { ..line, glaze, reserved: 0 } }
  }
}

// Tries the panel with each glaze batch of the color.
fn Model.best_glaze(self, at: Int, color: Str) -> Text? {
  var offers = List<(Int, Int, Text)>()
  for name, glaze in @glazes {
    if glaze.color != color { continue }
    var trial = copy self
    trial.give_glaze(at, name)
    cutting = @per_tile.keys().sum(shape => trial.to_cut(name, shape) - @to_cut(name, shape))
    if cutting == 0 or trial.tiles_needed(name) <= glaze.tiles {
      offers.push((cutting, @tiles_needed(name) - glaze.tiles, name))
    }
  }

  offers.sorted().first()?.2
}

fn Model.fill(edit self, at: Int) {
  for i, line in copy @panels[at].kit {
    @panels[at].kit[i].reserved += min(lacks(line), @left_over(line.glaze, line.shape))
  }

  if @panels[at].kit.sum(lacks) == 0 { @panels[at].status = "offered" }
}

fn Model.choose_and_share(edit self) {
  for at in @queue() {
    for i in 0..@panels[at].kit.size {
      line = @panels[at].kit[i]
      if line.glaze is none { @give_glaze(at, @best_glaze(at, line.color) else continue) }
    }
  }

  for date in @dates() {
    for at in @queue_on(date) {
      if @panels[at].kit.all(line => lacks(line) <= @left_over(line.glaze, line.shape)) {
        @fill(at)
      }
    }

    for at in @queue_on(date) { @fill(at) }
  }
}

// The pieces of a line's lot that are expected, and that don't fall to the panels ahead of it.
fn Model.coming_after(self, ahead: [Int], line: SeenLine) -> Int {
  taken = in_lot(@lines_of(ahead), line.glaze, line.shape).sum(lacks)
  max(@coming(line.glaze, line.shape) - taken, 0)
}

// Whether the panel in this place in the queue has the glaze batch, and is free to let go of it.
fn Model.is_free(self, queue: [Int], place: Int, glaze: Text) -> Bool {
  lines = @panels[queue[place]].kit.filter(line => line.glaze == glaze)
  not lines.is_empty()
    and not @masters_choices.has((queue[place], @glazes[glaze].color))
    and lines.all(line => line.reserved == 0 and @coming_after(queue[..place], line) == 0)
}

fn Model.let_go(edit self, at: Int, glaze: Text) {
  for edit line in @panels[at].kit {
    if line.glaze == glaze { line.glaze = none }
  }
}

// Chooses for each dated panel in a workshop where the later dates that could have let go. If it
// bumps, it tries the real workshop first, and has them let go at once.
fn Model.rush(edit self, bumps: Bool = false) -> Bool {
  queue = @queue()
  var free = List<(Int, Text)>(), has_chosen = false
  for place, at in queue {
    for name in @glazes.keys().filter(name => @is_free(queue, place, name)) {
      free.push((at, name))
    }
  }

  for at in queue.filter(at => @panels[at].due is not none) {
    for i in 0..@panels[at].kit.size {
      line = @panels[at].kit[i]
      if line.glaze is not none { continue }
      later = free.filter(((other, _)) => @panels[other].date() > @panels[at].date())
      var trial = copy self
      for (other, name) in later { trial.let_go(other, name) }

      usual: Text? = if bumps { @best_glaze(at, line.color) } else { none }
      glaze = usual else trial.best_glaze(at, line.color) else continue
      @give_glaze(at, glaze)
      has_chosen = true
      for (other, name) in later.reversed() {
        if bumps and name == glaze and @tiles_needed(name) > @tiles_on(name) {
          @let_go(other, name)
        }
      }
    }
  }

  has_chosen
}

// Whether a dated panel lacks a glaze batch that it could have as a rush order.
pub fn Model.could_rush(self) -> Bool {
  var trial = copy self
  trial.rush()
}

fn Model.settle(edit self) {
  @has_claim_since_choosing = false
  @choose_and_share()

  var has_changed = @rush()
  queue = @queue()
  for place, at in reverse queue {
    for name, glaze in copy @glazes {
      if @tiles_needed(name) <= glaze.tiles or not @is_free(queue, place, name) { continue }
      @let_go(at, name)
      has_changed = true
    }
  }

  if has_changed { @choose_and_share() }
  while @rush(bumps: true) { @choose_and_share() }
}

pub fn Model.set_yield(edit self, shape: Str, per_tile: Int) {
  @per_tile[shape] = per_tile
  @settle()
}

// This is for a new glaze batch or a stocktake.
pub fn Model.set_tiles(edit self, glaze: Str, color: Str, tiles: Int) {
  @glazes[glaze] = SeenGlaze { name: glaze, color, tiles }
  for edit job in @jobs {
    if job.batch.glaze == glaze and job.count is not none { job.is_before_stocktake = true }
  }

  @settle()
}

// Takes just the id and the needs from the server's panel. The books check those.
pub fn Model.enter(edit self, panel: SeenPanel, due: Text?) {
  kit = panel.kit.map(line => SeenLine { ..line, glaze: none, reserved: 0 })
  @panels.push(SeenPanel { id: panel.id, due, status: "cutting", kit })
  @settle()
}

// Returns the batch that the cutter gets, with the id "", or none if they get no work.
pub fn Model.claim_work(edit self, cutter: Hands) -> SeenBatch? {
  if @jobs.count(job => job.batch.cutter == cutter.id and job.count is none) == 3 { return none }
  queue = @queue()
  for place, at in queue {
    var gaps = List<(Int, SeenLine)>()
    for line in @panels[at].kit {
      gap = lacks(line) - @coming_after(queue[..place], line)
      if gap > 0 and cutter.skills.has(line.shape) and @tiles_left_for(at, line) > 0 {
        gaps.push((gap, line))
      }
    }

    (gap, line) = gaps.sorted_by(entry => -entry.0).first() else continue
    return @hand_out(cutter, line, gap, @tiles_left_for(at, line))
  }

  none
}

fn Model.tiles_left_for(self, at: Int, line: SeenLine) -> Int {
  glaze = line.glaze else return 0
  @tiles_on(glaze) - @tiles_needed_before(@panels[at].date(), glaze)
}

fn Model.hand_out(edit self, cutter: Hands, line: SeenLine, wanted: Int, most: Int) -> SeenBatch {
  (glaze, shape) = (line.glaze else panic("it has tiles"), line.shape)
  var tiles = @tiles_to_get(wanted, shape, cutter)
  while tiles > 1 and (tiles > most or tiles * @per_tile[shape] > cutter.limit) { tiles -= 1 }

  batch = SeenBatch {
    id: "",
    cutter: cutter.id,
    glaze,
    shape,
    tiles,
    pieces: tiles * @per_tile[shape],
    expected_breakage_percent: @breakage(shape, cutter),
  }

  @glazes[glaze].tiles -= tiles
  @jobs.push(Job { batch })
  @has_claim_since_choosing = true
  batch
}

// Counts the batch that was claimed in this position, or corrects its count. Returns the error's
// code if that's refused.
pub fn Model.count(edit self, position: Int, count: SeenCount) -> Text? {
  var next = copy self
  SeenBatch { glaze, shape, .. } = @jobs[position].batch
  next.jobs[position].count = count
  if not @jobs[position].is_before_stocktake {
    next.glazes[glaze].tiles += count.unused_tiles - (@jobs[position].count?.unused_tiles else 0)
  }

  if next.tiles_on(glaze) < 0 { return "tiles_in_use" }

  offered = next.with_status("offered").sorted_by(at => (@panels[at].date(), at))
  for at in next.queue().reversed() + offered.reversed() {
    i = next.panels[at].kit.find_where(line => line.glaze == glaze and line.shape == shape)
      else continue
    while next.left_over(glaze, shape) < 0 and next.panels[at].kit[i].reserved > 0 {
      next.panels[at].kit[i].reserved -= 1
      next.panels[at].status = "cutting"
    }
  }

  if next.left_over(glaze, shape) < 0 { return "pieces_in_use" }
  next.settle()
  self = next
  none
}

fn Model.position(self, id: Str) -> Int {
  @panels.find_where(panel => panel.id == id) else panic("it was entered")
}

// This and the next three return the reply's status.
pub fn Model.cancel(edit self, id: Str) -> Int {
  edit panel = @panels[@position(id)]
  if panel.status is not "cutting" | "offered" { return 409 }
  panel.status = "canceled"
  for edit line in panel.kit { line.reserved = 0 }
  @settle()
  200
}

pub fn Model.reglaze(edit self, id: Str, glaze: Text) -> Int {
  at = @position(id)
  line = @panels[at].kit.first_where(line => line.color == @glazes[glaze].color) else return 400
  is_open = @panels[at].status is "cutting" | "offered"
  if is_open { @masters_choices.add((at, line.color)) }
  if line.glaze == glaze { return 200 }
  if not is_open { return 409 }
  @give_glaze(at, glaze)
  @panels[at].status = "cutting"
  @settle()
  200
}

pub fn Model.set_due(edit self, id: Str, due: Text?) -> Int {
  edit panel = @panels[@position(id)]
  if panel.status is not "cutting" | "offered" { return 409 }
  panel.due = due
  @settle()
  200
}

pub fn Model.move_panel(edit self, id: Str, from: Str, to: Str) -> Int {
  edit panel = @panels[@position(id)]
  if panel.status != from { return 409 }
  panel.status = to
  200
}

// Returns the error's code if it's refused.
pub fn Model.write_off(edit self, id: Str, shape: Text, color: Str, pieces: Int) -> Text? {
  at = @position(id)
  if @panels[at].status is "set" | "canceled" { return "not_open" }
  i = @panels[at].kit.find_where(line => line.shape == shape and line.color == color)
    else return "not_reserved"
  SeenLine { glaze, reserved, .. } = @panels[at].kit[i]
  if reserved < pieces { return "not_reserved" }

  var next = copy self
  next.write_offs.push(SeenWriteOff {
    panel: id,
    shape,
    glaze: glaze else panic("it has pieces"),
    pieces,
  })

  next.panels[at].kit[i].reserved -= pieces
  while next.left_over(glaze, shape) > 0 and next.panels[at].kit[i].reserved < reserved {
    next.panels[at].kit[i].reserved += 1
  }

  if next.panels[at].kit.sum(lacks) > 0 { next.panels[at].status = "cutting" }
  next.settle()
  self = next
  none
}

// Returns the write-off, or none if it's refused.
pub fn Model.write_off_leftovers(
  edit self,
  glaze: Text,
  shape: Text,
  pieces: Int,
) -> SeenWriteOff? {
  if @left_over(glaze, shape) < pieces { return none }
  @write_offs.push(SeenWriteOff { panel: none, shape, glaze, pieces })
  @settle()
  @write_offs.last()
}

fn Model.queued_with(self, is_wanted: fn(SeenLine) -> Bool) -> List<Text> {
  @queue().filter(at => @panels[at].kit.any(is_wanted)).map(at => @panels[at].id)
}

// Both lists are in the order of their names.
pub fn Model.tile_needs(self, colors: [Text]) -> SeenNeeds {
  glazes = @glazes.keys().sorted().map(glaze => SeenNeed {
    glaze,
    tiles: @tiles_on(glaze),
    tiles_needed: @tiles_needed(glaze),
    tiles_short: max(@tiles_needed(glaze) - @tiles_on(glaze), 0),
    panels: @queued_with(line => line.glaze == glaze),
  })

  to_fire = colors.sorted().map(color => {
    lines = @lines_of(@queue()).filter(line => line.color == color)
    SeenFiring {
      color,
      tiles_needed: @per_tile.keys()
        .sum(shape => @tiles_to_get(in_lot(lines, none, shape).sum(lacks), shape)),
      panels: @queued_with(line => line.color == color and line.glaze is none),
    }
  })

  SeenNeeds {
    glazes: glazes.filter(need => not need.panels.is_empty()),
    to_fire: to_fire.filter(firing => not firing.panels.is_empty()),
  }
}

// Returns the panel and the line of the gap that a cutter turns to. `gaps` is by panel and line.
fn Model.next_gap(self, queue: [Int], gaps: [List<Int>], cutter: Hands) -> (Int, Int)? {
  for at in queue {
    lines = List
      .filled_by(gaps[at].size, i => i)
      .filter(i => gaps[at][i] > 0 and cutter.skills.has(@panels[at].kit[i].shape))
    return (at, lines.sorted_by(i => (-gaps[at][i], i)).first() else continue)
  }

  none
}

// Works a piece at a time, from the first of March. The cutters are in the order they were hired.
pub fn Model.schedule(self, cutters: [Hands]) -> List<SeenForecast> {
  queue = @queue()
  var gaps = @panels.map(panel => panel.kit.map(lacks)), ready = Map<Int, Text>()
  var today = time.Date { year: 2027, month: 3, day: 1 }
  for _ in 0..365 {
    if ready.size == queue.size { break }
    for cutter in cutters {
      var working_on: (Int, Int)? = none
      for _ in 0..cutter.pace {
        (at, i) = working_on else @next_gap(queue, gaps, cutter) else break
        gaps[at][i] -= 1
        working_on = if gaps[at][i] > 0 { (at, i) } else { none }
        if gaps[at].sum() == 0 { ready[at] = today.text() }
      }
    }

    today = today.plus_days(1) else panic("there's a next day")
  }

  queue.map(at => SeenForecast {
    id: @panels[at].id,
    due: @panels[at].due,
    missing: @panels[at].kit.sum(lacks),
    held_up: @moving_and_stuck(@panels[at].date()).1.has(at),
    ready_on: ready.get(at),
    late: @panels[at].due is some(due) and (ready.get(at) else "never") > due,
  })
}
