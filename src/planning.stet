// Gives panels their glaze batches and their pieces, and works out the tiles that they need.
import ./history
import ./panel { Lot, Panel }
import ./queue { Queued }
import ./shelves { Counts, Shelf, Yield, Yields }
import ./state { State }

// The glaze batches of each color that the queue uses, and what the queue wants from them.
pub data Outlook { yields: Yields, shelves: Map<Text, List<Shelf>> }

pub fn outlook(state: State, waiting: [Queued]) -> Outlook {
  var yields = Map<Text, Yield>(), by_color = Map<Text, List<Shelf>>()
  var wanted = Map<Text, Counts>()  // by glaze batch
  for queued in waiting {
    for kind, line in queued.panel.lines {
      _ = yields.get_or_insert_by(kind.shape, () => workshop_yield(state, kind.shape))
      _ = by_color.get_or_insert(kind.color, [])
      glaze = queued.panel.glazes.get(kind.color) else continue
      wanted.get_or_insert(glaze, Map()).get_or_insert(kind.shape, 0) += line.missing()
    }
  }

  for lot, pieces in queue.pieces_coming(state) {
    if not yields.has(lot.shape) { continue }  // No panel wants this shape any more.
    wanted.get_or_insert(lot.glaze, Map()).get_or_insert(lot.shape, 0) -= pieces
  }

  for color, edit of_color in by_color {
    for (name, glaze) in state.glazes.all_with_key(it => it.color, color).to_list() {
      var shelf = Shelf(name, glaze.tiles)
      if wanted.get(name) is some(counts) {
        for shape, pieces in counts { shelf.add_demand(shape, pieces, yields) }
      }

      for row in state.leftovers.all().from(Lot { glaze: name, shape: "" }) {
        if row.key().glaze != name { break }
        shape = row.key().shape
        if yields.has(shape) { shelf.add_demand(shape, -row.value(), yields) }
      }

      of_color.push(shelf)
    }
  }

  Outlook { yields, shelves: by_color }
}

fn workshop_yield(state: State, shape: Str) -> Yield {
  Yield {
    per_tile: state.shape(shape).pieces_per_tile,
    breakage: history.workshop_breakage(state, shape),
  }
}

// Returns the pieces that a panel needs in each color that has no glaze batch yet.
pub fn unglazed(panel: Panel) -> Map<Text, Counts> {
  var colors = Map<Text, Counts>()
  for kind, line in panel.lines {
    if panel.glazes.has(kind.color) { continue }
    colors.get_or_insert(kind.color, Map()).put(kind.shape, line.needed)
  }

  colors
}

// Call this at the end of any change that adds panels, tiles or pieces, or frees them.
pub fn settle(edit state: State) {
  claim state.only_moves_pieces(old state)

  var waiting = queue.in_order(state)

  // A panel that gets a glaze batch may no longer be held up.
  if choose_glazes(edit state, waiting) { waiting = queue.in_order(state) }

  // Whole panels come first, so pieces that would complete one aren't spread over others.
  var unfinished = List<Queued>()
  for queued in take waiting {
    is_covered = on_hand(state, queued.panel) == queued.panel.missing()
    if is_covered { fill(edit state, queued.id) } else { unfinished.push(queued) }
  }

  for queued in unfinished {
    if on_hand(state, queued.panel) > 0 { fill(edit state, queued.id) }
  }
}

// Returns how many of a panel's missing pieces are among the leftovers.
fn on_hand(state: State, panel: Panel) -> Int {
  var pieces = 0
  for kind, line in panel.lines {
    if line.missing() == 0 { continue }
    lot = panel.lot_for(kind) else continue
    pieces += min(line.missing(), state.leftovers.get(lot) else 0)
  }

  pieces
}

fn fill(edit state: State, id: Str) {
  proved require state.is_open(id)
  claim state.only_moves_pieces(old state)

  var panel = state.panel(id)
  for kind in panel.lines.keys() { panel.reserve(kind, edit state.leftovers) }
  state.panels.put(id, panel)
}

// Returns whether any panel was given a glaze batch.
fn choose_glazes(edit state: State, waiting: [Queued]) -> Bool {
  proved require every queued in waiting { state.is_open(queued.id) }
  claim state.only_moves_pieces(old state)

  if waiting.all(queued => unglazed(queued.panel).is_empty()) { return false }
  var ahead = outlook(state, waiting), has_chosen = false
  for queued in waiting {
    glazes = ahead.promise(queued.panel)
    if glazes.is_empty() { continue }
    give_glazes(edit state, queued.id, glazes)
    has_chosen = true
  }

  has_chosen
}

// Returns a glaze batch for each of the panel's colors that lacks one and can be covered.
fn Outlook.promise(edit self, panel: Panel) -> Map<Text, Text> {
  var glazes = Map<Text, Text>()
  for color, wanted in unglazed(panel) {
    at = shelves.choose(@shelves[color], wanted, @yields) else continue
    edit shelf = @shelves[color][at]
    for shape, pieces in wanted { shelf.add_demand(shape, pieces, @yields) }
    glazes[color] = shelf.glaze
  }

  glazes
}

fn give_glazes(edit state: State, id: Str, glazes: Map<Text, Text>) {
  proved require state.is_open(id)
  claim state.only_moves_pieces(old state)

  var panel = state.panel(id)
  for color, glaze in glazes { panel.set_glaze(color, glaze) }
  state.panels.put(id, panel)
}
