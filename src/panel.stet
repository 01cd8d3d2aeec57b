// A panel, and the pieces that are reserved for it. Pieces only move between a panel and the
// leftovers through `reserve`, `release` and `write_off`.
import json { Json }
import time
import server/store
import ./kits { Kind, Kit, Quantity }

// Pieces that can stand in for each other: one shape, cut from one glaze batch.
pub data Lot { glaze: Text, shape: Text }
pub Lot is Ordered

// Accepted pieces that no panel has reserved.
pub type Leftovers = store.Table<Lot, Size>

pub data Line { needed: Quantity, reserved: Size = 0 } where reserved <= needed

pub fn Line.missing(self) -> Size { @needed - @reserved }

pub type Stage = open | setting(setter: Text) | set(setter: Text) | canceled

pub type Day = time.Date where 2000 <= it.year <= 2099, "must be a day from 2000 to 2099"

pub type Panel {
  pub readonly title: Text,
  pub readonly lines: Map<Kind, Line>,
  pub readonly glazes: Map<Text, Text> = Map(),  // the glaze batch for each color that has one yet
  pub readonly stage: Stage = :open,
  // The colors whose glaze batch was chosen by planning. Any other was the master's choice.
  pub readonly planned: Set<Text> = Set(),
  pub readonly due: Day? = none,
}
  // A setter only ever has a whole kit.
  claim if @stage is :setting(_) | :set(_) {
    every _, line in @lines { line.reserved == line.needed }
  }

  // A canceled panel keeps nothing.
  claim if @stage is :canceled {
    every _, line in @lines { line.reserved == 0 }
  }

  // Every reserved piece is from the one glaze batch that the panel has for its color,
  claim every kind, line in @lines { line.reserved == 0 or @glazes.has(kind.color) }

  // and that can't change while the panel holds a piece of the color.
  claim every method {
    every kind, line in old @lines {
      line.reserved == 0 or @glazes.get(kind.color) == (old @glazes).get(kind.color)
    }
  }

  // What a panel needs never changes.
  claim every method {
    every kind: Kind { @lines.get(kind)?.needed == (old @lines).get(kind)?.needed }
  }

pub Panel is store.Row

pub fn Panel.new(title: Str, kit: Kit, due: Day? = none) -> Panel {
  claim every kind: Kind { result.lines.get(kind)?.needed == kit.get(kind) }
  claim every _, line in result.lines { line.reserved == 0 }
  claim every lot: Lot { result.held_from(lot) == 0 }
  claim result.glazes.is_empty()

  var lines = Map<Kind, Line>()
  for kind, needed in kit { lines[kind] = Line { needed } }
  Panel { title, lines, due }
}

pub fn Panel.missing(self) -> Int { @lines.values().sum(line => line.missing()) }

// Orders panels by date. No date counts as the latest of all.
pub fn Panel.deadline(self) -> Int {
  if @due is some(day) { day.day_number() } else { Int.max_value() }
}

pub fn Panel.is_complete(self) -> Bool {
  claim result == every _, line in @lines { line.reserved == line.needed }

  @lines.all((_, line) => line.missing() == 0)
}

pub type Status = cutting | offered | setting | set | canceled
pub Status is Json

pub fn Panel.status(self) -> Status {
  claim (result is :offered)
    == (@stage is :open and every _, line in @lines { line.reserved == line.needed })

  match @stage {
    :open => if @is_complete() { :offered } else { :cutting }
    :setting(_) => :setting
    :set(_) => :set
    :canceled => :canceled
  }
}

pub fn Panel.setter(self) -> Text? {
  if @stage is :setting(setter) | :set(setter) { setter } else { none }
}

pub type Refusal = not_offered | not_being_set | not_open | not_reserved

pub fn Panel.start_setting(edit self, setter: Str) {
  if @status() is not :offered { fail Refusal.not_offered }
  @stage = :setting(setter)
}

pub fn Panel.give_back(edit self) {
  if @stage is not :setting(_) { fail Refusal.not_being_set }
  @stage = :open
}

pub fn Panel.finish_setting(edit self) {
  :setting(setter) = @stage else fail Refusal.not_being_set
  @stage = :set(setter)
}

pub fn Panel.set_due(edit self, due: Day?) {
  claim fails == (old @stage is not :open)
  claim if succeeds { @due == due }
  claim every lot: Lot { @held_from(lot) == (old self).held_from(lot) }
  claim @holds_on(old self)

  if @stage is not :open { fail Refusal.not_open }
  @due = due
}

// Where the panel's pieces of this kind have to come from.
pub fn Panel.lot_for(self, kind: Kind) -> Lot? {
  claim (result is not none) == @glazes.has(kind.color)
  claim if result is some(lot) {
    lot.shape == kind.shape and @glazes.get(kind.color) == lot.glaze
  }

  Lot { glaze: try @glazes.get(kind.color), shape: kind.shape }
}

// Records the master's choice, which may be the glaze batch that the panel already has.
pub fn Panel.set_glaze(edit self, color: Str, glaze: Str) {
  proved require @stage is :open
  require @glazes.get(color) == glaze
    or @lines.all((kind, line) => kind.color != color or line.reserved == 0)
  claim every lot: Lot { @held_from(lot) == (old self).held_from(lot) }
  claim @masters_choice(color) == glaze

  @glazes[color] = glaze
  _ = @planned.swap_remove(color)
}

pub fn Panel.plan_glaze(edit self, color: Str, glaze: Str) {
  proved require @stage is :open
  require not @glazes.has(color)
  claim every lot: Lot { @held_from(lot) == (old self).held_from(lot) }
  claim @holds_on(old self)

  @glazes[color] = glaze
  @planned.add(color)
}

// Returns the colors whose glaze batch was chosen by planning, and in which nothing is reserved.
pub fn Panel.loose_colors(self) -> Set<Text> {
  claim every color in result { @planned.has(color) }
  claim every kind, line in @lines { line.reserved == 0 or not result.has(kind.color) }

  var loose = copy @planned
  for kind, line in @lines {
    if line.reserved > 0 { _ = loose.swap_remove(kind.color) }
  }

  loose
}

// Leaves these colors with no glaze batch, apart from those where the master chose it or the panel
// has pieces from it. Returns the colors that were let go.
pub fn Panel.let_go(edit self, colors: Set<Text>) -> Set<Text> {
  proved require @stage is :open
  claim every lot: Lot { @held_from(lot) == (old self).held_from(lot) }
  claim @holds_on(old self)
  claim every color, glaze in @glazes { (old @glazes).get(color) == glaze }

  loose = colors.intersection(@loose_colors())
  for color in loose {
    invariant every other: Text {
      loose.has(other)
        or (@glazes.get(other) == (old @glazes).get(other)
          and @planned.has(other) == (old @planned).has(other))
    }

    _ = @glazes.swap_remove(color)
    _ = @planned.swap_remove(color)
  }

  loose
}

pub spec fn Panel.needs(self, kind: Kind) -> Int { @lines.get(kind)?.needed else 0 }
spec fn Panel.held(self, kind: Kind) -> Int { @lines.get(kind)?.reserved else 0 }
pub spec fn left(leftovers: Leftovers, lot: Lot) -> Int { leftovers.row(lot) else 0 }

spec fn Panel.masters_choice(self, color: Text) -> Text? {
  if @planned.has(color) { none } else { @glazes.get(color) }
}

// Whether the panel still has each piece that it had, from the same glaze batch, and each glaze
// batch that the master chose.
pub spec fn Panel.holds_on(self, was: Panel) -> Bool {
  (every kind: Kind {
    was.held(kind) == 0
      or (@held(kind) >= was.held(kind) and @glazes.get(kind.color) == was.glazes.get(kind.color))
  })
    and every color: Text {
      was.masters_choice(color) is none or @masters_choice(color) == was.masters_choice(color)
    }
}

// A piece counts under the panel's glaze batch for its color.
pub spec fn Panel.held_from(self, lot: Lot) -> Int {
  @lines.entry_list().sum(entry => {
    is_from_lot = entry.key.shape == lot.shape and @glazes.get(entry.key.color) == lot.glaze
    if is_from_lot { entry.value.reserved } else { 0 }
  })
}

// Whether the panel and the leftovers still have as many pieces of each lot between them.
pub spec fn keeps_pieces(was: Panel, had: Leftovers, now: Panel, has: Leftovers) -> Bool {
  every lot: Lot {
    now.held_from(lot) + left(has, lot) == was.held_from(lot) + left(had, lot)
  }
}

// Whether the panel's gain or loss in one kind is just the leftovers' loss or gain in the lot for
// that kind, and no other pieces have moved.
spec fn is_move(kind: Kind, was: Panel, had: Leftovers, now: Panel, has: Leftovers) -> Bool {
  gain = now.held(kind) - was.held(kind)
  (every other: Kind { other == kind or now.held(other) == was.held(other) })
    and (gain == 0 or was.glazes.has(kind.color))
    and every lot: Lot {
      is_source = lot.shape == kind.shape and was.glazes.get(kind.color) == lot.glaze
      left(has, lot) == left(had, lot) - if is_source { gain } else { 0 }
    }
}

// Reserves as many of the missing pieces of one kind as the leftovers have.
pub fn Panel.reserve(edit self, kind: Kind, edit leftovers: Leftovers) {
  proved require @stage is :open
  require @lines.has(kind)
  claim is_move(kind, old self, old leftovers, self, leftovers)
  claim keeps_pieces(old self, old leftovers, self, leftovers)
  claim @holds_on(old self)
  claim if @lot_for(kind) is some(lot) { @lines[kind].missing() == 0 or left(leftovers, lot) == 0 }

  lot = @lot_for(kind) else return
  available = leftovers.get(lot) else return
  line = @lines[kind]
  taken = min(available, line.missing())
  @lines[kind] = Line { ..line, reserved: line.reserved + taken }
  if taken == available { leftovers.remove(lot) } else { leftovers.put(lot, available - taken) }
}

// Turns some reserved pieces back into leftovers.
pub fn Panel.release(edit self, kind: Kind, count: Size, edit leftovers: Leftovers) {
  require @stage is :open
  require @lines.get(kind) is some(line) and count <= line.reserved
  claim is_move(kind, old self, old leftovers, self, leftovers)
  claim keeps_pieces(old self, old leftovers, self, leftovers)
  claim @held(kind) == (old self).held(kind) - count

  if count == 0 { return }
  lot = @lot_for(kind) else panic("a reserved piece has a glaze batch")
  line = @lines[kind]
  @lines[kind] = Line { ..line, reserved: line.reserved - count }
  leftovers.put(lot, (leftovers.get(lot) else 0) + count)
}

// Turns all of a color's pieces back into leftovers, so that it can have another glaze batch.
pub fn Panel.release_color(edit self, color: Str, edit leftovers: Leftovers) {
  claim fails == (old @stage is not :open)
  claim keeps_pieces(old self, old leftovers, self, leftovers)
  claim every kind: Kind {
    @held(kind) == if succeeds and kind.color == color { 0 } else { (old self).held(kind) }
  }

  if @stage is not :open { fail Refusal.not_open }
  kinds = @lines.keys()
  for done, kind in kinds {
    invariant every other: Kind {
      @held(other)
        == if other.color == color and kinds[..done].has(other) {
          0
        } else {
          (old self).held(other)
        }
    }

    if kind.color == color { @release(kind, @lines[kind].reserved, edit leftovers) }
  }
}

pub fn Panel.cancel(edit self, edit leftovers: Leftovers) {
  claim fails == (old @stage is not :open)
  claim keeps_pieces(old self, old leftovers, self, leftovers)
  claim if succeeds { @stage is :canceled }

  if @stage is not :open { fail Refusal.not_open }
  kinds = @lines.keys()
  for done, kind in kinds {
    invariant every i in 0..done { @held(kinds[i]) == 0 }

    @release(kind, @lines[kind].reserved, edit leftovers)
  }

  @stage = :canceled
}

// Gives up reserved pieces for good, and replaces as many as the leftovers can. A panel that's left
// short leaves its setter. Returns the lot that the pieces were from.
pub fn Panel.write_off(edit self, kind: Kind, count: Quantity, edit leftovers: Leftovers) -> Lot {
  spec spare = if (old self).lot_for(kind) is some(source) {
    left(old leftovers, source)
  } else {
    0
  }

  // Until a panel is set, its broken pieces can always come off the books, whoever has it.
  claim fails == (old @stage is :set(_) | :canceled or count > (old self).held(kind))
  claim if succeeds {
    result == @lot_for(kind)
      and (every other: Kind {
        @held(other)
          == (old self).held(other) - if other == kind { max(count - spare, 0) } else { 0 }
      })
      and every lot: Lot {
        @held_from(lot) + left(leftovers, lot) + (if lot == result { count } else { 0 })
          == (old self).held_from(lot) + left(old leftovers, lot)
      }
  }

  // A setter keeps the panel exactly when the leftovers replace them all.
  claim if succeeds and count > spare { @stage is :open } else { identical(self, old self) }

  if @stage is :set(_) | :canceled { fail Refusal.not_open }
  line = @lines.get(kind) else fail Refusal.not_reserved
  if count > line.reserved { fail Refusal.not_reserved }

  lot = @lot_for(kind) else panic("a reserved piece has a glaze batch")
  available = leftovers.get(lot) else 0
  if count > available {
    @stage = :open  // A setter only ever has a whole kit.
    @lines[kind] = Line { ..line, reserved: line.reserved - count + available }
  }

  if count >= available { leftovers.remove(lot) } else { leftovers.put(lot, available - count) }
  lot
}
