// Tells the master when each panel's pieces should all be cut, and which dates they'll miss.
import json { Json }
import time { Date }
import server/http { Request, Staff }
import server/verbs { Verbs }
import ./panel { Day }
import ./queue { Queued }
import ./state { database, State }

const days_ahead = 365

pub fn add_routes(edit router: http.Router<Text>) { router.read("GET /schedule", show) }

data Forecast {
  id: Text,
  title: Text,
  due: Day?,
  missing: Int,
  held_up: Bool,
  ready_on: Date?,
  late: Bool,
}

Forecast is Json { writes_null = true }

data Schedule is Json { from: Date, panels: List<Forecast> }

data Start { from: Day? = none }
Start is http.Query { null_is_none = false }

fn show(_: Staff<Text>, request: Request, start: Start) -> Schedule {
  from: Date = start.from else time.date(Clock.now())
  database.read(request, state => work_out(state, from))
}

fn work_out(state: State, from: Date) -> Schedule {
  waiting = queue.in_order(state)
  var panels = List<Forecast>()
  for at, days in days_until_ready(state, waiting) {
    Queued { id, panel, is_held_up } = waiting[at]
    ready_on = days.map(count => from.plus_days(count) else panic("it's long before the year 9999"))
    panels.push(Forecast {
      id,
      title: panel.title,
      due: panel.due,
      missing: panel.missing(),
      held_up: is_held_up,
      ready_on,
      late: is_late(panel.due, ready_on),
    })
  }

  Schedule { from, panels }
}

fn is_late(due: Day?, ready_on: Date?) -> Bool {
  promised = due else return false
  ready_on is not some(day) or day > promised
}

// Shapes are looked up millions of times in a full queue, so each is given a number.
data Gap { shape: Int, pieces: Size }

// Gaps only close, so a cutter never goes back to a panel that had nothing for them.
data Cutter { skills: Set<Int>, pieces_per_day: Size, panel_at: Size = 0 }

// Returns, for each panel, how many days after the first its last gap is filled.
fn days_until_ready(state: State, waiting: [Queued]) -> List<Int?> {
  var shapes = Map<Text, Int>()
  var panels = waiting.map(queued => queued.panel.lines.filter_map((kind, line) => {
    if line.missing() == 0 { return none }
    Gap { shape: shapes.get_or_insert(kind.shape, shapes.size), pieces: line.missing() }
  }))

  // Ids are in the order that workers were hired.
  var cutters = state.workers.all()
    .values()
    .filter(worker => not worker.is_dismissed)
    .map(worker => {
      Cutter {
        skills: Set.of(worker.trades.skills.filter_map(skill => shapes.get(skill))),
        pieces_per_day: worker.trades.good_pieces_per_day,
      }
    })

  var ready = List<Int?>.filled(panels.size, none)
  for day in 0..days_ahead {
    for edit cutter in cutters { cutter.work_a_day(edit panels, at => ready[at] = day) }
  }

  ready
}

// `panels` has each panel's gaps. `on_ready` is given the position of each that's left with none.
fn Cutter.work_a_day(edit self, edit panels: [List<Gap>], on_ready: fn(Int)) {
  var left = @pieces_per_day
  while left > 0 and @panel_at < panels.size {
    edit gaps = panels[@panel_at]
    widest = @widest_of(gaps) else {
      @panel_at += 1
      continue
    }

    cut = min(left, gaps[widest].pieces)
    left -= cut
    gaps[widest].pieces -= cut
    if gaps[widest].pieces == 0 { _ = gaps.remove(widest) }
    if gaps.is_empty() { on_ready(@panel_at) }
  }
}

// Returns the position of the widest gap that they're skilled in. A tie goes to the first.
fn Cutter.widest_of(self, gaps: [Gap]) -> Int? {
  var widest: Int? = none, most = 0
  for at, gap in gaps {
    if gap.pieces > most and @skills.has(gap.shape) { (widest, most) = (at, gap.pieces) }
  }

  widest
}
