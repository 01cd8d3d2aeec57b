// Gives panels their glaze batches and their pieces, and works out the tiles that they need.
import ./history
import ./panel { Lot, Panel }
import ./queue { Queued }
import ./shelves { Counts, Shelf, Yield, Yields }
import ./state { State }

// The glaze batches of each color that the queue uses, by name, and what the queue wants from them.
pub data Outlook { yields: Yields, shelves: Map<Text, List<Shelf>> }

spec fn have_their_colors(state: State, by_color: Map<Text, List<Shelf>>) -> Bool {
  every color, of_color in by_color {
    every shelf in of_color { state.has_color(shelf.glaze, color) }
  }
}

spec fn Outlook.has_same_glazes(self, was: Outlook) -> Bool {
  every color, of_color in @shelves {
    was.shelves.get(color) is some(earlier)
      and earlier.size == of_color.size
      and every at in 0..of_color.size { of_color[at].glaze == earlier[at].glaze }
  }
}

// What the queue lacks, less what's expected from uncounted batches. `wanted` is by glaze batch.
data Demand { yields: Yields, colors: Set<Text>, wanted: Map<Text, Counts> }

fn demand_of(state: State, waiting: [Queued]) -> Demand {
  var yields = Map<Text, Yield>(), colors = Set<Text>(), wanted = Map<Text, Counts>()
  for queued in waiting {
    for kind, line in queued.panel.lines {
      _ = yields.get_or_insert_by(kind.shape, () => workshop_yield(state, kind.shape))
      colors.add(kind.color)
      glaze = queued.panel.glazes.get(kind.color) else continue
      wanted.get_or_insert(glaze, Map()).get_or_insert(kind.shape, 0) += line.missing()
    }
  }

  for lot, pieces in queue.pieces_coming(state) {
    if not yields.has(lot.shape) { continue }  // No panel wants this shape any more.
    wanted.get_or_insert(lot.glaze, Map()).get_or_insert(lot.shape, 0) -= pieces
  }

  Demand { yields, colors, wanted }
}

// It has every glaze batch of the queue's colors, unless `only` names some.
pub fn outlook(state: State, waiting: [Queued], only: Set<Text>? = none) -> Outlook {
  claim have_their_colors(state, result.shelves)

  demand = demand_of(state, waiting)
  var by_color = Map<Text, List<Shelf>>()
  for color in demand.colors {
    invariant have_their_colors(state, by_color)

    var glazes = state.glazes.all_with_key(it => it.color, color).to_list()
    if only is some(names) { glazes.retain(((name, _)) => names.has(name)) }
    by_color[color] = glazes.map(((name, glaze)) => shelf_for(state, name, glaze.tiles, demand))
  }

  Outlook { yields: demand.yields, shelves: by_color }
}

fn shelf_for(state: State, glaze: Str, tiles: Int, demand: Demand) -> Shelf {
  claim result.glaze == glaze

  Demand { wanted, yields, .. } = demand
  var shelf = Shelf(glaze, tiles)
  if wanted.get(glaze) is some(counts) {
    for shape, pieces in counts { shelf.add_demand(shape, pieces, yields) }
  }

  for row in state.leftovers.all().from(Lot { glaze, shape: "" }) {
    if row.key().glaze != glaze { break }
    shape = row.key().shape
    if yields.has(shape) { shelf.add_demand(shape, -row.value(), yields) }
  }

  shelf
}

pub fn workshop_yield(state: State, shape: Str) -> Yield {
  Yield {
    per_tile: state.shape(shape).pieces_per_tile,
    breakage: history.workshop_breakage(state, shape),
  }
}

// Returns the pieces that a panel needs in each color that has no glaze batch yet.
pub fn unglazed(panel: Panel) -> Map<Text, Counts> {
  needs_in(panel, color => not panel.glazes.has(color))
}

fn needs_in(panel: Panel, is_wanted: fn(Str) -> Bool) -> Map<Text, Counts> {
  var colors = Map<Text, Counts>()
  for kind, line in panel.lines {
    if not is_wanted(kind.color) { continue }
    colors.get_or_insert(kind.color, Map()).put(kind.shape, line.needed)
  }

  colors
}

// Call this at the end of any change that adds panels, tiles or pieces, or frees them.
pub fn settle(edit state: State) {
  claim state.only_moves_pieces(old state)
  claim state.new_glazes_match(old state)
  claim state.panels_hold_on(old state)
  claim state.keeps_titles_and_dates(old state)

  hand_out(edit state)
  var waiting = queue.in_order(state)
  has_rushed = choose_for_rush_orders(edit state, waiting)
  if has_rushed { waiting = queue.in_order(state) }
  has_let_go = let_go_of_short_glazes(edit state, waiting)
  if not (has_rushed or has_let_go) { return }

  hand_out(edit state)
  if waiting.all(queued => queued.panel.due is none) { return }

  // This ends, since each round gains a glaze batch for some date, and takes only from later ones.
  while bump_later_dates(edit state, queue.in_order(state)) {
    invariant state.only_moves_pieces(old state) and state.new_glazes_match(old state)
    invariant state.panels_hold_on(old state) and state.keeps_titles_and_dates(old state)

    hand_out(edit state)
  }
}

// Chooses glaze batches for the colors that have none, and then shares out the spare pieces.
fn hand_out(edit state: State) {
  claim state.only_moves_pieces(old state)
  claim state.new_glazes_match(old state)
  claim state.panels_hold_on(old state)
  claim state.keeps_titles_and_dates(old state)

  var waiting = queue.in_order(state)

  // A panel that gets a glaze batch may no longer be held up.
  if choose_glazes(edit state, waiting) { waiting = queue.in_order(state) }

  // Within a date, whole panels come first, so pieces that would complete one aren't spread over
  // others. They may take the last pieces that another panel was counting on.
  if complete_panels(edit state, waiting) { waiting = queue.in_order(state) }

  for queued in waiting {
    if on_hand(state, queued.panel, kept: Map()) > 0 { fill(edit state, queued.id) }
  }
}

// Fills each panel that the leftovers can complete, and returns whether there was one. It leaves
// what earlier dates lack, which comes to the same as sharing one date at a time, without putting
// the queue in order again for each.
fn complete_panels(edit state: State, waiting: [Queued]) -> Bool {
  proved require every queued in waiting { state.is_open(queued.id) }
  claim state.only_moves_pieces(old state)
  claim state.new_glazes_match(old state)
  claim state.panels_hold_on(old state)
  claim state.keeps_titles_and_dates(old state)

  var has_filled = false, kept = Map<Lot, Int>()
  for same_date in waiting.chunks_by(queued => queued.panel.deadline()) {
    invariant every queued in waiting { state.is_open(queued.id) }

    for queued in same_date {
      if on_hand(state, queued.panel, kept) < queued.panel.missing() { continue }
      fill(edit state, queued.id)
      has_filled = true
    }

    if same_date[0].panel.due is none { break }
    for queued in same_date { queue.add_lacking(edit kept, state.panel(queued.id)) }
  }

  has_filled
}

// Returns how many of a panel's missing pieces are among the leftovers that aren't kept for others.
fn on_hand(state: State, panel: Panel, kept: Map<Lot, Int>) -> Int {
  var pieces = 0
  for kind, line in panel.lines {
    if line.missing() == 0 { continue }
    lot = panel.lot_for(kind) else continue
    spare = state.leftovers.get(lot) else continue
    pieces += min(line.missing(), max(spare - (kept.get(lot) else 0), 0))
  }

  pieces
}

fn fill(edit state: State, id: Str) {
  proved require state.is_open(id)
  claim state.only_moves_pieces(old state)
  claim state.new_glazes_match(old state)
  claim state.panels_hold_on(old state)
  claim state.keeps_titles_and_dates(old state)

  var panel = state.panel(id)
  for kind in panel.lines.keys() { panel.reserve(kind, edit state.leftovers) }
  state.panels.put(id, panel)
}

// Returns whether any panel was given a glaze batch.
fn choose_glazes(edit state: State, waiting: [Queued]) -> Bool {
  proved require every queued in waiting { state.is_open(queued.id) }
  claim state.only_moves_pieces(old state)
  claim state.new_glazes_match(old state)
  claim state.panels_hold_on(old state)
  claim state.keeps_titles_and_dates(old state)

  if waiting.all(queued => unglazed(queued.panel).is_empty()) { return false }
  var ahead = outlook(state, waiting), has_chosen = false
  for queued in waiting {
    glazes = ahead.promise(queued.panel)
    if glazes.is_empty() { continue }
    give_glazes(edit state, queued.id, glazes)
    has_chosen = true
  }

  has_chosen
}

// Returns a glaze batch for each of the panel's colors that lacks one and can be covered.
fn Outlook.promise(edit self, panel: Panel) -> Map<Text, Text> {
  claim every color, glaze in result {
    (old @shelves).get(color) is some(of_color) and of_color.any(shelf => shelf.glaze == glaze)
  }

  claim @has_same_glazes(old self)

  var glazes = Map<Text, Text>()
  for color, wanted in unglazed(panel) {
    at = shelves.choose(@shelves[color], wanted, @yields) else continue
    edit shelf = @shelves[color][at]
    for shape, pieces in wanted { shelf.add_demand(shape, pieces, @yields) }
    glazes[color] = shelf.glaze
  }

  glazes
}

fn give_glazes(edit state: State, id: Str, glazes: Map<Text, Text>) {
  proved require every color, glaze in glazes { state.has_color(glaze, color) }
  proved require state.is_open(id)
  claim state.only_moves_pieces(old state)
  claim state.new_glazes_match(old state)
  claim state.panels_hold_on(old state)
  claim state.keeps_titles_and_dates(old state)

  var panel = state.panel(id)
  spec was = panel
  for color, glaze in glazes {
    invariant every lot: Lot { panel.held_from(lot) == was.held_from(lot) }
    invariant every key, name in panel.glazes {
      state.has_color(name, key) or was.glazes.get(key) == name
    }

    panel.plan_glaze(color, glaze)
  }

  state.panels.put(id, panel)
}

fn is_rush_order(queued: Queued) -> Bool {
  queued.panel.due is not none and not unglazed(queued.panel).is_empty()
}

// Chooses again for the dated panels, leaving out what's promised to later dates that are free to
// let go. Returns whether any panel was given a glaze batch.
fn choose_for_rush_orders(edit state: State, waiting: [Queued]) -> Bool {
  proved require every queued in waiting { state.is_open(queued.id) }
  claim state.only_moves_pieces(old state)
  claim state.new_glazes_match(old state)
  claim state.panels_hold_on(old state)
  claim state.keeps_titles_and_dates(old state)

  if not waiting.any(is_rush_order) { return false }

  // The other glaze batches have just been tried with all of their promises, and would fail again.
  left_out = loose_promises(state, waiting)
  var ahead = outlook(state, waiting, only: Set.of(left_out.map(promise => promise.glaze)))
  for promise in left_out { ahead.add_demand(promise, sign: -1) }

  var restored = 0, has_chosen = false
  for queued in waiting {
    invariant have_their_colors(state, ahead.shelves)

    if queued.panel.due is none { break }
    while restored < left_out.size and left_out[restored].deadline <= queued.panel.deadline() {
      ahead.add_demand(left_out[restored], sign: 1)
      restored += 1
    }

    glazes = ahead.promise(queued.panel)
    if glazes.is_empty() { continue }
    give_glazes(edit state, queued.id, glazes)
    has_chosen = true
  }

  has_chosen
}

// Chooses for the dated panels that still lack a glaze batch, and returns whether any was given
// one. Later panels make room at once, and are chosen for when their turn comes. So a chain of them
// takes one pass, where planning the queue again for each would take too long.
fn bump_later_dates(edit state: State, waiting: [Queued]) -> Bool {
  proved require every queued in waiting { state.is_open(queued.id) }
  claim state.only_moves_pieces(old state)
  claim state.new_glazes_match(old state)
  claim state.panels_hold_on(old state)
  claim state.keeps_titles_and_dates(old state)

  if not waiting.any(is_rush_order) { return false }
  var bumping = Bumping(outlook(state, waiting), loose_promises(state, waiting)), has_chosen = false
  for queued in waiting {
    invariant have_their_colors(state, bumping.whole.shelves)

    if bumping.lost.get(queued.id) is some(colors) { _ = let_go(edit state, queued.id, colors) }
    if queued.panel.due is none { continue }
    glazes = bumping.promise(queued.id, queued.panel)
    if glazes.is_empty() { continue }
    give_glazes(edit state, queued.id, glazes)
    has_chosen = true
  }

  has_chosen
}

type Bumping {
  whole: Outlook,
  rushed: Outlook,  // the same shelves, without `loose[restored..]`
  loose: List<Promise>,
  restored: Int = 0,
  last_deadlines: Map<Text, Int>,      // of the loose promises, by color
  standing: Map<Text, List<Promise>>,  // the loose promises that haven't been lost, by glaze batch
  lost: Map<Text, Set<Text>> = Map(),  // the colors that each panel has to let go of
}

fn Bumping.new(take whole: Outlook, take loose: List<Promise>) -> Bumping {
  claim identical(result.whole, whole)

  var rushed = copy whole, last_deadlines = Map<Text, Int>()
  for promise in loose {
    rushed.add_demand(promise, sign: -1)
    last_deadlines[promise.color] = promise.deadline
  }

  standing = loose.group_by(promise => promise.glaze)
  Bumping { whole, rushed, loose, last_deadlines, standing }
}

fn Bumping.has_lost(self, id: Str, color: Str) -> Bool {
  @lost.get(id) is some(colors) and colors.has(color)
}

// Returns a glaze batch for each color that the panel lacks or has lost one for, if it could have
// one as a rush order. Call it for each dated panel in the queue's order.
fn Bumping.promise(edit self, id: Str, panel: Panel) -> Map<Text, Text> {
  claim every color, glaze in result {
    (old @whole.shelves).get(color) is some(of_color)
      and of_color.any(shelf => shelf.glaze == glaze)
  }

  claim @whole.has_same_glazes(old @whole)

  deadline = panel.deadline()
  while @loose.get(@restored) is some(promise) and promise.deadline <= deadline {
    if not @has_lost(promise.panel, promise.color) { @rushed.add_demand(promise, sign: 1) }
    @restored += 1
  }

  var glazes = Map<Text, Text>()
  lacking = needs_in(panel, color => not panel.glazes.has(color) or @has_lost(id, color))
  for color, wanted in lacking {
    // Past the last panel that could be bumped, the choice is an ordinary one, left to `hand_out`.
    if deadline > (@last_deadlines.get(color) else continue) { continue }

    // Nobody is bumped if there's room beside them.
    by_bumping = shelves.choose(@rushed.shelves[color], wanted, @rushed.yields) else continue
    at = shelves.choose(@whole.shelves[color], wanted, @whole.yields) else by_bumping
    glazes[color] = @whole.shelves[color][at].glaze

    promise = Promise { panel: id, deadline, color, glaze: glazes[color], wanted }
    @whole.add_demand(promise, sign: 1)
    @rushed.add_demand(promise, sign: 1)
    @make_room(promise, at)
  }

  glazes
}

// Takes promises to later dates off the shelf in this position, from the back of the queue, until
// it isn't short.
fn Bumping.make_room(edit self, promise: Promise, at: Int) {
  claim @whole.has_same_glazes(old @whole)

  edit rivals = @standing.get(promise.glaze) else return
  while @whole.shelves[promise.color][at].spare_tiles() < 0 {
    rival = rivals.last() else return
    if rival.deadline <= promise.deadline { return }
    @whole.add_demand(rival, sign: -1)
    @lost.get_or_insert(rival.panel, Set()).add(rival.color)
    _ = rivals.pop()
  }
}

// What one panel is to get from one glaze batch.
data Promise { panel: Text, deadline: Int, color: Text, glaze: Text, wanted: Counts }

// Returns the promises that panels are free to let go of, in the queue's order.
fn loose_promises(state: State, waiting: [Queued]) -> List<Promise> {
  being_cut = colors_being_cut(state, waiting)
  var promises = List<Promise>()
  for at, Queued { id, panel, .. } in waiting {
    loose = panel.loose_colors().difference(being_cut[at])
    for color, wanted in needs_in(panel, color => loose.has(color)) {
      promises.push(Promise {
        panel: id,
        deadline: panel.deadline(),
        color,
        glaze: panel.glazes[color],
        wanted,
      })
    }
  }

  promises
}

fn Outlook.add_demand(edit self, promise: Promise, sign: Int) {
  claim @has_same_glazes(old self)

  at = @shelves[promise.color].partition_point(shelf => shelf.glaze < promise.glaze)
  edit shelf = @shelves[promise.color][at]
  if shelf.glaze != promise.glaze { panic("a glaze batch that's promised has a shelf") }
  for shape, pieces in promise.wanted { shelf.add_demand(shape, sign * pieces, @yields) }
}

// Goes through the queue from the back, and returns whether any panel let go of a glaze batch.
fn let_go_of_short_glazes(edit state: State, waiting: [Queued]) -> Bool {
  proved require every queued in waiting { state.is_open(queued.id) }
  claim state.only_moves_pieces(old state)
  claim state.new_glazes_match(old state)
  claim state.panels_hold_on(old state)
  claim state.keeps_titles_and_dates(old state)

  demand = demand_of(state, waiting)
  var short = short_shelves(state, demand), has_let_go = false
  if short.is_empty() { return false }

  being_cut = colors_being_cut(state, waiting)
  for at, queued in reverse waiting {
    var unwanted = Set<Text>()
    for color, glaze in queued.panel.glazes {
      shelf = short.get(glaze) else continue
      if shelf.spare_tiles() < 0 and not being_cut[at].has(color) { unwanted.add(color) }
    }

    if unwanted.is_empty() { continue }
    colors = let_go(edit state, queued.id, unwanted)
    for kind, line in queued.panel.lines {
      if not colors.has(kind.color) { continue }
      short[queued.panel.glazes[kind.color]].add_demand(kind.shape, -line.missing(), demand.yields)
      has_let_go = true
    }
  }

  has_let_go
}

// Returns the glaze batches that tile needs would show as short, by name.
fn short_shelves(state: State, demand: Demand) -> Map<Text, Shelf> {
  var short = Map<Text, Shelf>()
  for glaze, _ in demand.wanted {
    shelf = shelf_for(state, glaze, state.glaze(glaze).tiles, demand)
    if shelf.spare_tiles() < 0 { short[glaze] = shelf }
  }

  short
}

// Returns, for each panel, the colors in which it has pieces on the way.
fn colors_being_cut(state: State, waiting: [Queued]) -> List<Set<Text>> {
  var coming = queue.pieces_coming(state)
  waiting.map(queued => {
    var colors = Set<Text>()
    for kind, line in queued.panel.lines {
      lot = queued.panel.lot_for(kind) else continue
      if queue.take_coming(edit coming, lot, line.missing()) > 0 { colors.add(kind.color) }
    }

    colors
  })
}

fn let_go(edit state: State, id: Str, unwanted: Set<Text>) -> Set<Text> {
  proved require state.is_open(id)
  claim state.only_moves_pieces(old state)
  claim state.new_glazes_match(old state)
  claim state.panels_hold_on(old state)
  claim state.keeps_titles_and_dates(old state)

  var panel = state.panel(id)
  colors = panel.let_go(unwanted)
  if not colors.is_empty() { state.panels.put(id, panel) }
  colors
}
