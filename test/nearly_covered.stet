// Fills the built server with glaze batches that each fall a tile short of covering a panel, which
// is the slowest case to plan. A cutter's pieces still have to be accepted within the CPU limit.
import exec
import json
import web
import ./workshop {
  Claimed, Design, glaze_limit, longest_name, NewGlaze, NewPanel, panel_limit, Pieces, TileNeeds,
}

// A panel has 900 pieces in each of 200 shapes, and a tile should give nine.
const tiles_per_panel = 20_000

// This many glaze batches take one panel, and are then a tile short for a second.
const promised_glazes = 250

fn add_glaze(master: web.Client, name: Str, color: Str, tiles: Int) {
  _ = master.post("/glazes", :json(json.encode(NewGlaze { name, color, tiles })))
}

fn add_panel(master: web.Client, pieces: List<Pieces>) {
  _ = master.post("/panels", :json(json.encode(NewPanel { title: "t", design: Design { pieces } })))
}

fn panels_without_glaze(master: web.Client) -> Int {
  master.get_json<TileNeeds>("/tile-needs").to_fire.sum(firing => firing.panels.size)
}

fn main() {
  server = workshop.start()
  master = workshop.log_in("master")
  shapes = List.filled_by(200, i => longest_name("shape", i))
  for shape in shapes { workshop.put_shape(master, shape, 10, rate: 1) }
  _ = workshop.hire_cutter(master, "amina", shapes)

  add_glaze(master, "white-1", "white", 1_000)
  add_panel(master, [Pieces { shape: shapes[0], color: "white", count: 1_000 }])
  batch = workshop.log_in("amina").post_json<Claimed>("/batches", json.object().finish())

  color = longest_name("color", 0)
  for number in 0..glaze_limit - 1 {
    panels = if number < promised_glazes { 2 } else { 1 }
    add_glaze(master, longest_name("glaze", number), color, panels * tiles_per_panel - 1)
  }

  pieces = shapes.map(shape => Pieces { shape, color, count: 900 })
  for _ in 0..promised_glazes { add_panel(master, pieces) }

  // The rest go in while a poor yield puts every glaze batch far short, since that's quicker.
  workshop.put_shape(master, shapes[1], 1, rate: 1)
  for _ in promised_glazes..panel_limit - 1 { add_panel(master, pieces) }
  workshop.put_shape(master, shapes[1], 10, rate: 1)
  if panels_without_glaze(master) != panel_limit - 1 - promised_glazes {
    panic("the glaze batches should each be a tile short")
  }

  // Nothing broke, so the workshop's breakage falls, and every glaze batch will now do.
  workshop.accept(master, batch)
  if panels_without_glaze(master) != 0 { panic("each panel should have a glaze batch") }

  // A poorer yield leaves them just short again, so panels let go and try every one of them.
  workshop.put_shape(master, shapes[1], 8, rate: 1)
  if panels_without_glaze(master) != panel_limit - 1 - promised_glazes {
    panic("only the larger glaze batches should still have a panel")
  }

  if exec.stop(server, :term, 10s) is not :exited(0) { panic("the server didn't stop cleanly") }
}
