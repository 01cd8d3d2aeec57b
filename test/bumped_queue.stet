// Fills the built server's queue with panels that each have a date and a glaze batch of their own.
// A rush order then bumps every one of them to the next one's glaze batch.
import exec
import json
import web
import ./workshop {
  DatedPanel, day, Design, longest_name, NewGlaze, panel_limit, Pieces, Saved, TileNeeds,
}

// A panel has 450 pieces of each shape, and a tile should give nine.
const tiles_per_shape = 50

fn main() { run(shape_count: 20) }

pub fn run(shape_count: Size) {
  server = workshop.start()
  master = workshop.log_in("master")
  shapes = List.filled_by(shape_count, i => longest_name("shape", i))
  for shape in shapes { workshop.put_shape(master, shape, 10, rate: 1) }

  color = longest_name("color", 0)
  for number in 1..panel_limit {
    glaze = NewGlaze {
      name: longest_name("glaze", number),
      color,
      tiles: shape_count * tiles_per_shape,
    }

    _ = master.post("/glazes", :json(json.encode(glaze)))
  }

  // The last to be entered has the earliest date.
  design = Design { pieces: shapes.map(shape => Pieces { shape, color, count: 450 }) }
  panels = List.filled_by(panel_limit, at => {
    due = day((at + 1) % panel_limit)
    form = json.encode(DatedPanel { title: "t".repeat(400), design: copy design, due })
    master.post_json<Saved>("/panels", form).id
  })

  waiting = master.get_json<TileNeeds>("/tile-needs").to_fire.flat_map(firing => firing.panels)
  if waiting != [panels[panel_limit - 2]] { panic("only the latest date should wait for a firing") }

  // This claim passes over every date, and adds up what each needs.
  workshop.put_shape(master, "unwanted", 10, rate: 1)
  _ = workshop.hire_cutter(master, "amina", ["unwanted"])
  request = web.Request { method: "POST", body: :json(json.object().finish()) }
  if workshop.log_in("amina").send("/batches", request).status() != 409 {
    panic("there should be no work")
  }

  if exec.stop(server, :term, 10s) is not :exited(0) { panic("the server didn't stop cleanly") }
}
