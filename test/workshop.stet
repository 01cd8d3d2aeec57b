// What the scripts share. Each is run in an empty folder, with the built program's path in PROGRAM,
// a free port in PORT, and its address in URL.
import exec
import json { Json }
import settings
import time { Date }
import web

pub const glaze_limit = 10_000
pub const panel_limit = 500
const password = "a long password"

data Session is Json { token: Text }
pub data Saved is Json { id: Text }
pub data Claimed is Json { id: Text, pieces: Int }
pub data Firing { tiles_needed: Int, panels: List<Text> }
pub data TileNeeds is Json { to_fire: List<Firing> }
pub data NewGlaze is Json { name: Text, color: Text, tiles: Int }
pub data Pieces is Json { shape: Text, color: Text, count: Int }
pub data Design { pieces: List<Pieces> }
pub data NewPanel is Json { title: Text, design: Design }
pub data DatedPanel is Json { title: Text, design: Design, due: Date }

// Starts the server, and waits until it says that it's ready.
pub fn start() -> exec.Child {
  program = settings.program("PROGRAM") else panic("PROGRAM isn't set")
  options = exec.Start {
    output: :pipe,
    settings: [
      exec.EnvVar { name: "MASTER_NAME", value: "master" },
      exec.EnvVar { name: "MASTER_PASSWORD", value: password },
    ],
    overrides: exec.any_environment(),
  }

  :started(server) = exec.start(program, options) else panic("the server didn't start")
  if Exec.stream(server, :output)?.next() is none { panic("the server didn't start") }
  server
}

pub fn log_in(name: Str) -> web.Client {
  url = settings.url("URL") else panic("URL isn't set")
  var client = web.Client { site: web.site(url) }
  form = json.object().put("name", name).put("password", password).finish()
  client.auth = web.bearer_from_secret(client.post_json<Session>("/login", form).token, url)
  client
}

pub fn put(client: web.Client, path: Url, form: json.Whole) {
  _ = client.request(path, web.Request { method: "PUT", body: :json(form) })
}

pub fn longest_name(prefix: Str, number: Int) -> Text { "{prefix}-{number}-".pad_end(40, 'x') }

pub fn day(number: Int) -> Date {
  Date { year: 2027, month: 3, day: 1 }.plus_days(number) else panic("that's a date")
}

pub fn put_shape(master: web.Client, shape: Str, pieces_per_tile: Int, rate: Int) {
  form = json.object().put("pieces_per_tile", pieces_per_tile).put("rate_centimes", rate)
  put(master, "/shapes/{shape}", form.finish())
}

// Returns the cutter's id.
pub fn hire_cutter(master: web.Client, name: Str, skills: [Text]) -> Text {
  trades = json.object().put("skills", skills).put("max_batch_pieces", 100_000)
  hiring = json.object().put("name", name).put("password", password).object("trades", trades)
  master.post_json<Saved>("/workers", hiring.finish()).id
}

// Has every piece of the batch counted as good.
pub fn accept(master: web.Client, batch: Claimed) {
  form = json.object().put("good", batch.pieces).finish()
  _ = master.post("/batches/{batch.id}/count", :json(form))
}
