// The things that can happen in a day at the workshop, for tests that draw them at random. The
// numbers are small, so that panels compete for tiles and pieces.
import random { Rng }

pub type Few = Int where 1 <= it <= 12
pub type Pick = Int where 0 <= it <= 7  // which of the rows so far, counting round and round
pub type Color = green | blue
pub type Shape = star | kite | square

pub type Part = pieces(Shape, Color, count: Few) | motif(Pick, repeats: Repeats)
pub type Repeats = Int where 1 <= it <= 3
pub type DayOfMarch = Int where 1 <= it <= 3
pub data Sketch { first: Part, second: Part? = none, third: Part? = none }

pub fn Sketch.parts(self) -> List<Part> { [some(@first), @second, @third].filter_map(part => part) }

// What a checker finds wrong with a batch.
pub data Losses { broken: Pick, unused_tiles: Pick }

pub type Step =
  | set_terms(Shape, per_tile: Few, rate: Few)
  | fire(Color, tiles: Few)
  | stocktake(glaze: Pick, tiles: Pick)
  | add_motif(Sketch)
  | enter(Sketch)
  | enter_dated(Sketch, DayOfMarch)
  | set_due(panel: Pick, DayOfMarch?)
  | claim_work(cutter: Pick)
  | check_work(batch: Pick, Losses)
  | recount(batch: Pick, Losses)
  | pay_out(cutter: Pick, quarters_of_owed: Pick)
  | void_payout(payout: Pick)
  | cancel(panel: Pick)
  | reglaze(panel: Pick, glaze: Pick)
  | take_panel(panel: Pick)
  | give_back(panel: Pick)
  | finish(panel: Pick)
  | write_off(panel: Pick, line: Pick, pieces: Few, is_by_setter: Bool)
  | write_off_leftovers(lot: Pick, pieces: Few)
  | replace_master
  | crash

// A generated list seldom gets as far as a finished panel, so these are mostly cutting and
// counting.
pub fn long_day(seed: Int, size: Size) -> List<Step> {
  var rng = random.new(u64(seed))
  List.filled_by(size, _ => any_step(edit rng))
}

// The green runs out while the master keeps several panels on it, and there's plenty of blue.
pub fn lean_day(seed: Int) -> List<Step> {
  var rng = random.new(u64(seed))
  var steps: List<Step> = [:set_terms(:square, 8, few(edit rng)), :fire(:blue, 12)]
  for _ in 0..4 {
    green: Part = :pieces(:star, :green, rng.between(1, 6))
    blue: Part = :pieces(any_shape(edit rng), :blue, few(edit rng))
    steps.push(:enter(Sketch { first: green, second: if rng.chance(0.6) { blue } else { none } }))
  }

  for panel in 0..6 { steps.push(:reglaze(panel, 0)) }
  steps.push(:stocktake(0, rng.between(1, 2)))
  steps + List.filled_by(12, _ => match rng.below(10) {
    0..=3 => Step.claim_work(pick(edit rng))
    4..=7 => Step.check_work(pick(edit rng), any_losses(edit rng))
    8 => Step.cancel(pick(edit rng))
    else => any_step(edit rng)
  })
}

// Panels are spread over several glaze batches, which keep turning out to be short.
pub fn short_day(seed: Int) -> List<Step> {
  var rng = random.new(u64(seed))
  List.filled_by(30, _ => match rng.below(16) {
    0..=1 => Step.fire(any_color(edit rng), few(edit rng))
    2..=5 => Step.enter(any_sketch(edit rng))
    6..=8 => Step.stocktake(pick(edit rng), pick(edit rng))
    9..=10 => Step.claim_work(pick(edit rng))
    11..=12 => Step.check_work(pick(edit rng), Losses { broken: 7, unused_tiles: rng.below(2) })
    13 => Step.reglaze(pick(edit rng), pick(edit rng))
    else => any_step(edit rng)
  })
}

// The checker keeps getting the unused tiles wrong, and the master keeps taking stock.
pub fn muddled_day(seed: Int) -> List<Step> {
  var rng = random.new(u64(seed))
  List.filled_by(20, _ => {
    losses = Losses { broken: pick(edit rng), unused_tiles: rng.below(3) }
    match rng.below(10) {
      0 => Step.claim_work(pick(edit rng))
      1..=2 => Step.check_work(pick(edit rng), losses)
      3..=6 => Step.recount(pick(edit rng), losses)
      7..=8 => Step.stocktake(pick(edit rng), pick(edit rng))
      else => any_step(edit rng)
    }
  })
}

// One of the days above, on which most panels have dates, and the master keeps changing them.
pub fn dated_day(seed: Int, undated: [Step]) -> List<Step> {
  var rng = random.new(u64(seed) + 1), steps = List<Step>()
  for step in undated {
    if step is :enter(sketch) and rng.chance(0.7) {
      steps.push(:enter_dated(sketch, rng.between(1, 3)))
    } else {
      steps.push(step)
    }

    if rng.chance(0.25) {
      steps.push(:set_due(pick(edit rng), DayOfMarch.of(rng.below(4))))
    }
  }

  steps
}

// Panels keep arriving for a few small glaze batches, and their dates keep changing places.
pub fn rushed_day(seed: Int) -> List<Step> {
  var rng = random.new(u64(seed))
  List.filled_by(30, _ => match rng.below(16) {
    0..=2 => Step.fire(any_color(edit rng), few(edit rng))
    3..=4 => Step.enter(any_sketch(edit rng))
    5..=7 => Step.enter_dated(any_sketch(edit rng), rng.between(1, 3))
    8..=11 => Step.set_due(pick(edit rng), DayOfMarch.of(rng.below(4)))
    12 => Step.claim_work(pick(edit rng))
    13 => Step.check_work(pick(edit rng), any_losses(edit rng))
    else => any_step(edit rng)
  })
}

// Each glaze batch has room for about one panel, so a panel that loses its own needs another's.
pub fn crowded_day(seed: Int) -> List<Step> {
  var rng = random.new(u64(seed)), steps = List<Step>()
  for _ in 0..5 {
    steps.push(:fire(:green, rng.between(2, 5)))
    steps.push(:enter_dated(green_sketch(edit rng), rng.between(2, 3)))
  }

  steps + List.filled_by(16, _ => match rng.below(16) {
    0..=3 => Step.enter_dated(green_sketch(edit rng), rng.between(1, 2))
    4..=7 => Step.stocktake(pick(edit rng), seldom(edit rng))
    8..=9 => Step.set_due(pick(edit rng), DayOfMarch.of(rng.below(4)))
    10..=12 => Step.claim_work(pick(edit rng))
    13 => Step.fire(any_color(edit rng), few(edit rng))
    else => any_step(edit rng)
  })
}

// The master keeps panels of several dates on one low shelf. The stars are due first, and Driss,
// who can't cut those, does much of the claiming.
pub fn tight_day(seed: Int) -> List<Step> {
  var rng = random.new(u64(seed))
  var steps: List<Step> = [:enter_dated(Sketch { first: :pieces(:star, :green, few(edit rng)) }, 1)]
  for _ in 0..3 {
    steps.push(:enter_dated(green_sketch(edit rng), rng.between(1, 3)))
  }

  for panel in 0..6 { steps.push(:reglaze(panel, 0)) }
  steps.push(:stocktake(0, rng.between(3, 7)))
  steps + List.filled_by(14, _ => match rng.below(12) {
    0..=3 => Step.claim_work(2)
    4..=6 => Step.claim_work(pick(edit rng))
    7..=8 => Step.check_work(pick(edit rng), any_losses(edit rng))
    9 => Step.stocktake(0, pick(edit rng))
    10 => Step.set_due(pick(edit rng), DayOfMarch.of(rng.below(4)))
    else => any_step(edit rng)
  })
}

fn green_sketch(edit rng: Rng) -> Sketch {
  Sketch {
    first: :pieces(if rng.chance(0.5) { :star } else { :kite }, :green, rng.between(6, 12)),
    second: if rng.chance(0.3) { any_part(edit rng) } else { none },
  }
}

// Pieces keep breaking, in the store and at the setting table, while the shelves run low.
pub fn clumsy_day(seed: Int) -> List<Step> {
  var rng = random.new(u64(seed))
  List.filled_by(40, _ => match rng.below(20) {
    0..=5 => Step.check_work(pick(edit rng), any_losses(edit rng))
    6..=11 => any_write_off(edit rng)
    12..=13 => Step.take_panel(pick(edit rng))
    14 => Step.recount(pick(edit rng), Losses { broken: pick(edit rng), unused_tiles: 0 })
    15 => Step.enter(any_sketch(edit rng))
    16 => Step.stocktake(pick(edit rng), pick(edit rng))
    17 => Step.fire(any_color(edit rng), few(edit rng))
    else => any_step(edit rng)
  })
}

fn any_write_off(edit rng: Rng) -> Step {
  pieces = if rng.chance(0.7) { rng.between(1, 3) } else { few(edit rng) }
  if rng.chance(0.25) { return :write_off_leftovers(pick(edit rng), pieces) }
  :write_off(pick(edit rng), pick(edit rng), pieces, rng.chance(0.25))
}

fn any_step(edit rng: Rng) -> Step {
  match rng.below(109) {
    0..=3 => :set_terms(any_shape(edit rng), few(edit rng), few(edit rng))
    4..=11 => :fire(any_color(edit rng), few(edit rng))
    12..=16 => :stocktake(pick(edit rng), seldom(edit rng))
    17..=20 => :add_motif(any_sketch(edit rng))
    21..=33 => :enter(any_sketch(edit rng))
    34..=51 => :claim_work(pick(edit rng))
    52..=69 => :check_work(pick(edit rng), any_losses(edit rng))
    70..=76 => :recount(pick(edit rng), any_losses(edit rng))
    77..=79 => :pay_out(pick(edit rng), pick(edit rng))
    80..=82 => :cancel(pick(edit rng))
    83..=86 => :reglaze(pick(edit rng), pick(edit rng))
    87..=93 => :take_panel(pick(edit rng))
    94..=95 => :give_back(pick(edit rng))
    96..=98 => :finish(pick(edit rng))
    99..=100 => :void_payout(pick(edit rng))
    101..=106 => any_write_off(edit rng)
    107 => :replace_master
    else => :crash
  }
}

fn few(edit rng: Rng) -> Few { rng.between(1, 12) }
fn pick(edit rng: Rng) -> Pick { rng.below(8) }

fn seldom(edit rng: Rng) -> Pick {
  if rng.chance(0.6) { 0 } else { pick(edit rng) }
}

fn any_color(edit rng: Rng) -> Color { Color.all[rng.below(Color.all.size)] }
fn any_shape(edit rng: Rng) -> Shape { Shape.all[rng.below(Shape.all.size)] }

fn any_losses(edit rng: Rng) -> Losses {
  Losses { broken: seldom(edit rng), unused_tiles: seldom(edit rng) / 3 }
}

fn any_part(edit rng: Rng) -> Part {
  if rng.chance(0.25) { return :motif(pick(edit rng), rng.between(1, 3)) }
  :pieces(any_shape(edit rng), any_color(edit rng), few(edit rng))
}

fn any_sketch(edit rng: Rng) -> Sketch {
  Sketch {
    first: any_part(edit rng),
    second: if rng.chance(0.7) { any_part(edit rng) } else { none },
    third: if rng.chance(0.3) { any_part(edit rng) } else { none },
  }
}
