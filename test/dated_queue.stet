// Fills the built server's queue with the largest panels, each with a date of its own. Then it
// rushes the last one, and reads a schedule in which a year isn't enough for them all.
import exec
import json { Json }
import time { Date }
import ./workshop {
  DatedPanel, day, Design, longest_name, NewGlaze, panel_limit, Pieces, put, Saved,
}

data Forecast { id: Text, held_up: Bool, ready_on: Date?, late: Bool }
data Schedule is Json { panels: List<Forecast> }

// A panel has 450 pieces in each of 200 shapes, and a tile should give nine.
const pieces_per_panel = 90_000
const tiles_per_panel = 10_000
const covered_panels = 250
const pace = 100_000

fn main() {
  server = workshop.start()
  master = workshop.log_in("master")
  shapes = List.filled_by(200, i => longest_name("shape", i))
  for shape in shapes { workshop.put_shape(master, shape, 10, rate: 1) }
  cutter = workshop.hire_cutter(master, "amina", shapes)
  trades = json.object().put("skills", shapes).put("good_pieces_per_day", pace)
  put(master, "/workers/{cutter}/trades", trades.finish())

  color = longest_name("color", 0)
  design = Design { pieces: shapes.map(shape => Pieces { shape, color, count: 450 }) }
  var queue = List.filled_by(panel_limit, at => {
    form = json.encode(DatedPanel { title: "t".repeat(400), design: copy design, due: day(at + 1) })
    master.post_json<Saved>("/panels", form).id
  })

  glaze = NewGlaze {
    name: longest_name("glaze", 0),
    color,
    tiles: covered_panels * tiles_per_panel,
  }

  _ = master.post("/glazes", :json(json.encode(glaze)))
  queue.insert(0, queue.remove(panel_limit - 1))
  put(master, "/panels/{queue[0]}/due", json.object().put("due", day(0)).finish())

  panels = master.get_json<Schedule>("/schedule?from=2027-03-01").panels
  if panels.map(panel => panel.id) != queue { panic("the queue isn't in the order of its dates") }
  for at, panel in panels {
    if panel.held_up != (at >= covered_panels) { panic("the earliest dates should have the tiles") }
    days = ((at + 1) * pieces_per_panel - 1) / pace
    ready_on: Date? = if days < 365 { day(days) } else { none }
    if panel.ready_on != ready_on or panel.late != (days >= 365) { panic("the schedule is wrong") }
  }

  if exec.stop(server, :term, 10s) is not :exited(0) { panic("the server didn't stop cleanly") }
}
