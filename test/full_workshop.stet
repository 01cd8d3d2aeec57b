// Fills the built server to its limits, takes a batch through it, and kills it. It's run in an
// empty folder, with the program's path in PROGRAM, a free port in PORT, and its address in URL.
import exec
import json { Json }
import settings
import web

const glaze_limit = 10_000
const panel_limit = 500
const password = "a long password"

data Session is Json { token: Text }
data Saved is Json { id: Text }
data Claimed is Json { id: Text, pieces: Int }
data Pay is Json { owed_centimes: Int }
data Firing { tiles_needed: Int }
data TileNeeds is Json { to_fire: List<Firing> }

// Starts the server, and waits until it says that it's ready.
fn start() -> exec.Child {
  program = settings.program("PROGRAM") else panic("PROGRAM isn't set")
  options = exec.Start {
    output: :pipe,
    settings: [
      exec.EnvVar { name: "MASTER_NAME", value: "master" },
      exec.EnvVar { name: "MASTER_PASSWORD", value: password },
    ],
    overrides: exec.any_environment(),
  }

  :started(server) = exec.start(program, options) else panic("the server didn't start")
  if Exec.stream(server, :output)?.next() is none { panic("the server didn't start") }
  server
}

fn log_in(name: Str) -> web.Client {
  url = settings.url("URL") else panic("URL isn't set")
  var client = web.Client { site: web.site(url) }
  form = json.object().put("name", name).put("password", password).finish()
  client.auth = web.bearer_from_secret(client.post_json<Session>("/login", form).token, url)
  client
}

fn put(client: web.Client, path: Url, form: json.Whole) {
  _ = client.request(path, web.Request { method: "PUT", body: :json(form) })
}

fn longest_name(prefix: Str, number: Int) -> Text { "{prefix}-{number}-".pad_end(40, 'x') }

data NewGlaze is Json { name: Text, color: Text, tiles: Int }

// Each is a little too small for a panel's color, so none can be chosen.
fn glaze(number: Int) -> NewGlaze {
  NewGlaze {
    name: longest_name("glaze", number),
    color: longest_name("color", number % 10),
    tiles: 22_000,
  }
}

data Pieces { shape: Text, color: Text, count: Int }
data Design { pieces: List<Pieces> }
data NewPanel is Json { title: Text, design: Design }

// It has 200 kinds of piece, and a million of each.
fn largest_panel() -> NewPanel {
  pieces = List.filled_by(200, i => {
    Pieces {
      shape: longest_name("shape", i / 10),
      color: longest_name("color", i % 10),
      count: 1_000_000,
    }
  })

  NewPanel { title: "t".repeat(400), design: Design { pieces } }
}

fn expect_conflict(client: web.Client, path: Url, form: json.Whole) {
  sent = client.send(path, web.Request { method: "POST", body: :json(form) })
  if sent.status() != 409 { panic("a limit wasn't kept") }
}

fn main() {
  var server = start()
  master = log_in("master")
  shapes = List.filled_by(20, i => longest_name("shape", i))
  for shape in shapes {
    put(
      master,
      "/shapes/{shape}",
      json.object().put("pieces_per_tile", 1_000).put("rate_centimes", 1_000_000).finish(),
    )
  }

  trades = json.object().put("skills", shapes).put("max_batch_pieces", 100_000)
  hiring = json.object().put("name", "amina").put("password", password).object("trades", trades)
  cutter = master.post_json<Saved>("/workers", hiring.finish()).id

  for number in 0..glaze_limit {
    _ = master.post("/glazes", :json(json.encode(glaze(number))))
  }

  expect_conflict(master, "/glazes", json.encode(glaze(glaze_limit)))

  panel_form = json.encode(largest_panel())
  panels = List.filled_by(panel_limit, _ => master.post_json<Saved>("/panels", panel_form).id)
  expect_conflict(master, "/panels", panel_form)
  if master.get_json<TileNeeds>("/tile-needs").to_fire.size != 10 {
    panic("each color needs firing")
  }

  // Each of these gives a glaze batch to every panel.
  for number in 0..10 {
    put(
      master,
      "/glazes/{longest_name("glaze", number)}/tiles",
      json.object().put("tiles", 1_000_000_000).finish(),
    )
  }

  batch = log_in("amina").post_json<Claimed>("/batches", json.object().finish())
  _ = master.post(
    "/batches/{batch.id}/count",
    :json(json.object().put("good", batch.pieces).finish()),
  )
  put(master, "/batches/{batch.id}/count", json.object().put("good", 99_999).finish())
  _ = master.post("/panels/{panels[0]}/cancel", :json(json.object().finish()))

  _ = exec.stop(server, :kill, 0s)
  server = start()
  owed = master.get_json<Pay>("/workers/{cutter}/pay").owed_centimes
  if owed != 99_999_000_000 { panic("the pay is wrong after a restart") }
  if exec.stop(server, :term, 10s) is not :exited(0) { panic("the server didn't stop cleanly") }
}
