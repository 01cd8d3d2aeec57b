// Fills the built server to its limits, takes a batch through it, and kills it.
import exec
import json { Json }
import web
import ./workshop {
  Claimed, Design, glaze_limit, log_in, longest_name, NewGlaze, NewPanel, panel_limit, Pieces, put,
  Saved, start, TileNeeds,
}

data Pay is Json { owed_centimes: Int }

// Each is a little too small for a panel's color, so none can be chosen.
fn glaze(number: Int) -> NewGlaze {
  NewGlaze {
    name: longest_name("glaze", number),
    color: longest_name("color", number % 10),
    tiles: 22_000,
  }
}

// It has 200 kinds of piece, and a million of each.
fn largest_panel() -> NewPanel {
  pieces = List.filled_by(200, i => {
    Pieces {
      shape: longest_name("shape", i / 10),
      color: longest_name("color", i % 10),
      count: 1_000_000,
    }
  })

  NewPanel { title: "t".repeat(400), design: Design { pieces } }
}

data Repeat is Json { motif: Text, count: Int }
data Motif is Json { kit: List<Pieces> }

// This is about as many parts as a request's body can hold, and each has 200 kinds of piece.
fn add_largest_motif(master: web.Client) {
  pieces = largest_panel().design.pieces.map(part => Pieces { ..part, count: 1 })
  inner = json.object().put("name", "a").object("design", json.object().put("pieces", pieces))
  _ = master.post("/motifs", :json(inner.finish()))

  repeats = List.filled(2_700, Repeat { motif: "a", count: 1 })
  outer = json.object().put("name", "b").object("design", json.object().put("motifs", repeats))
  kit = master.post_json<Motif>("/motifs", outer.finish()).kit
  if kit != pieces.map(part => Pieces { ..part, count: 2_700 }) {
    panic("the motif's kit is wrong")
  }
}

data Progress is Json { missing: Int }
data WriteOff is Json { panel: Text?, pieces: Int }
data WriteOffs is Json { items: List<WriteOff> }

// Has a panel of just this part take the queue's last place and be cut. Returns its id.
fn cut_panel(master: web.Client, cutter: web.Client, part: Pieces) -> Text {
  form = json.encode(NewPanel { title: "t", design: Design { pieces: [part] } })
  id = master.post_json<Saved>("/panels", form).id
  while master.get_json<Progress>("/panels/{id}").missing > 0 {
    workshop.accept(master, cutter.post_json<Claimed>("/batches", json.object().finish()))
  }

  id
}

fn cancel(master: web.Client, panel_id: Str) {
  _ = master.post("/panels/{panel_id}/cancel", :json(json.object().finish()))
}

fn write_off_a_million(master: web.Client) {
  part = largest_panel().design.pieces[0]
  id = cut_panel(master, log_in("amina"), part)

  // The other panels have had every spare piece, so nothing replaces these.
  broken = json.object().put("shape", part.shape).put("color", part.color).put("pieces", 1_000_000)
  if master.post_json<Progress>("/panels/{id}/write-off", broken.finish()).missing != 1_000_000 {
    panic("the pieces should all be missing again")
  }

  if master.get_json<WriteOffs>("/write-offs").items
      != [WriteOff { panel: id, pieces: 1_000_000 }] {
    panic("the write-off isn't listed")
  }

  cancel(master, id)
}

data Leftover is Json { glaze: Text, shape: Text, pieces: Int }
data Leftovers is Json { items: List<Leftover> }

// No other panel wants this shape, so a canceled panel's pieces stay among the leftovers.
fn write_off_a_million_leftovers(master: web.Client) {
  part = Pieces { ..largest_panel().design.pieces[0], shape: longest_name("unwanted", 0) }
  workshop.put_shape(master, part.shape, 1_000, rate: 1)
  _ = workshop.hire_cutter(master, "badr", [part.shape])
  cancel(master, cut_panel(master, log_in("badr"), part))

  [lot] = master.get_json<Leftovers>("/leftovers").items else panic("there should be one lot")
  form = json.encode(Leftover { ..lot, pieces: 1_000_000 })
  listed = master.post_json<WriteOff>("/leftovers/write-off", form)
  left = master.get_json<Leftovers>("/leftovers").items.sum(row => row.pieces)
  if listed != WriteOff { panel: none, pieces: 1_000_000 } or left != lot.pieces - 1_000_000 {
    panic("the leftovers weren't written off")
  }
}

fn expect_conflict(client: web.Client, path: Url, form: json.Whole) {
  sent = client.send(path, web.Request { method: "POST", body: :json(form) })
  if sent.status() != 409 { panic("a limit wasn't kept") }
}

fn main() {
  var server = start()
  master = log_in("master")
  shapes = List.filled_by(20, i => longest_name("shape", i))
  for shape in shapes { workshop.put_shape(master, shape, 1_000, rate: 1_000_000) }
  cutter = workshop.hire_cutter(master, "amina", shapes)
  add_largest_motif(master)

  for number in 0..glaze_limit {
    _ = master.post("/glazes", :json(json.encode(glaze(number))))
  }

  expect_conflict(master, "/glazes", json.encode(glaze(glaze_limit)))

  panel_form = json.encode(largest_panel())
  panels = List.filled_by(panel_limit, _ => master.post_json<Saved>("/panels", panel_form).id)
  expect_conflict(master, "/panels", panel_form)
  if master.get_json<TileNeeds>("/tile-needs").to_fire.size != 10 {
    panic("each color needs firing")
  }

  // Each of these gives a glaze batch to every panel.
  for number in 0..10 {
    put(
      master,
      "/glazes/{longest_name("glaze", number)}/tiles",
      json.object().put("tiles", 1_000_000_000).finish(),
    )
  }

  // Every panel lets go of a glaze batch that turns out to be empty, and then gets it back.
  for (tiles, firings) in [(0, 1), (1_000_000_000, 0)] {
    form = json.object().put("tiles", tiles).finish()
    put(master, "/glazes/{longest_name("glaze", 0)}/tiles", form)
    to_fire = master.get_json<TileNeeds>("/tile-needs").to_fire
    if to_fire.sum(firing => firing.panels.size) != firings * panel_limit {
      panic("the panels should all move together")
    }
  }

  batch = log_in("amina").post_json<Claimed>("/batches", json.object().finish())
  workshop.accept(master, batch)
  put(master, "/batches/{batch.id}/count", json.object().put("good", 99_999).finish())
  cancel(master, panels[0])

  _ = exec.stop(server, :kill, 0s)
  server = start()
  owed = master.get_json<Pay>("/workers/{cutter}/pay").owed_centimes
  if owed != 99_999_000_000 { panic("the pay is wrong after a restart") }

  write_off_a_million(master)
  write_off_a_million_leftovers(master)
  if exec.stop(server, :term, 10s) is not :exited(0) { panic("the server didn't stop cleanly") }
}
