// Helpers for tests that run the real server on a simulated network, disk and clock.
import json
import server/scenarios { Reply, TestClient, anonymous, as_user }
import ./main

pub fn with_server(scene: fn()) {
  scenarios.run(
    main.main,
    settings: ["MASTER_NAME=master", "MASTER_PASSWORD=master password"],
    scene,
  )
}

pub fn restart() {
  scenarios.kill()
  scenarios.start([])
}

pub fn log_in(name: Str) -> TestClient {
  login = json.object().put("name", name).put("password", "{name} password").finish()
  as_user(name).with_login(anonymous().post("/login", login))
}

pub fn start_with(name: Str) {
  scenarios.start(["MASTER_NAME={name}", "MASTER_PASSWORD={name} password"])
}

pub fn add_master(name: Str) -> TestClient {
  start_with(name)
  log_in(name)
}

pub fn put_shape(master: TestClient, name: Str, pieces_per_tile: Int, rate: Int) -> Reply {
  form = json.object().put("pieces_per_tile", pieces_per_tile).put("rate_centimes", rate)
  master.put("/shapes/{name}", form.finish())
}

pub fn id_of(worker: TestClient) -> Text { worker.get("/me").text_at("id") }

// `trades` is a JSON object.
pub fn hire(master: TestClient, name: Str, trades: Str) -> TestClient {
  form = "\{\"name\":\"{name}\",\"password\":\"{name} password\",\"trades\":{trades}}"
  expect master.post("/workers", form).status() == 201
  log_in(name)
}

pub fn add_glaze(master: TestClient, name: Str, color: Str, tiles: Int) -> Reply {
  master.post(
    "/glazes",
    json.object().put("name", name).put("color", color).put("tiles", tiles).finish(),
  )
}

pub fn take_stock(master: TestClient, glaze: Str, tiles: Int) -> Reply {
  master.put("/glazes/{glaze}/tiles", json.object().put("tiles", tiles).finish())
}

// Takes the shape, color and count of each kind of piece, and returns the panel's id.
pub fn add_panel(master: TestClient, kit: [(Str, Str, Int)], due: Str? = none) -> Text {
  pieces = kit.map(((shape, color, count)) => {
    json.object().put("shape", shape).put("color", color).put("count", count).finish()
  })

  date = if due is some(day) { "\"due\":\"{day}\"," } else { "" }
  form = "\{\"title\":\"Panel\",{date}\"design\":\{\"pieces\":[{pieces.join(",")}]}}"
  master.post("/panels", form).text_at("id")
}

pub fn put_due(master: TestClient, panel_id: Str, due: Str) -> Reply {
  master.put("/panels/{panel_id}/due", json.object().put("due", due).finish())
}

pub fn delete_due(master: TestClient, panel_id: Str) -> Reply {
  master.delete("/panels/{panel_id}/due")
}

// Makes it the master's choice, so that the panels keep it when it runs short.
pub fn insist_on(master: TestClient, glaze: Str, panel_ids: [Text]) {
  form = json.object().put("glaze", glaze).finish()
  for id in panel_ids {
    expect master.put("/panels/{id}/glaze", form).status() == 200
  }
}

// Returns the glaze batch for the first line of a panel's kit, as JSON.
pub fn glaze_of(master: TestClient, panel_id: Str) -> Text {
  master.get("/panels/{panel_id}").json_at("kit.0.glaze")
}

// Returns the master of a workshop that has 100 tiles of green-1. A tile gives ten stars, at 50
// centimes each, or ten kites, at 20.
pub fn open_workshop() -> TestClient {
  master = log_in("master")
  _ = put_shape(master, "star", 10, 50)
  _ = put_shape(master, "kite", 10, 20)
  _ = add_glaze(master, "green-1", "green", 100)
  master
}

// Returns the master of a workshop that has only green-1. A tile gives four stars, at 50 centimes
// each.
pub fn open_small_workshop(green_tiles: Int) -> TestClient {
  master = log_in("master")
  _ = put_shape(master, "star", 4, 50)
  _ = add_glaze(master, "green-1", "green", green_tiles)
  master
}

// As a small workshop, but a tile also gives four kites or four straps.
pub fn open_workshop_of_fours(green_tiles: Int = 100) -> TestClient {
  master = open_small_workshop(green_tiles)
  for shape in ["kite", "strap"] { _ = put_shape(master, shape, 4, 50) }
  master
}

pub fn hire_star_cutter(master: TestClient) -> TestClient {
  hire(master, "amina", `{"skills":["star"]}`)
}

pub fn hire_cutter(master: TestClient, name: Str, breakage_percent: Int) -> TestClient {
  hire(
    master,
    name,
    "\{\"skills\":[\"star\",\"kite\"],\"starting_breakage_percent\":{breakage_percent}}",
  )
}

pub fn claim_batch(cutter: TestClient) -> Reply { cutter.post("/batches", "") }

pub fn count(checker: TestClient, batch_id: Str, good: Int, unused_tiles: Int = 0) -> Reply {
  form = json.object().put("good", good).put("unused_tiles", unused_tiles).finish()
  checker.post("/batches/{batch_id}/count", form)
}

// Claims a batch and has it counted.
pub fn cut(cutter: TestClient, checker: TestClient, good: Int) -> Reply {
  reply = count(checker, claim_batch(cutter).text_at("id"), good)
  expect reply.status() == 200
  reply
}

pub fn write_off(caller: TestClient, panel_id: Str, shape: Str, color: Str, pieces: Int) -> Reply {
  form = json.object().put("shape", shape).put("color", color).put("pieces", pieces)
  caller.post("/panels/{panel_id}/write-off", form.finish())
}

pub fn write_off_leftovers(caller: TestClient, glaze: Str, shape: Str, pieces: Int) -> Reply {
  form = json.object().put("glaze", glaze).put("shape", shape).put("pieces", pieces)
  caller.post("/leftovers/write-off", form.finish())
}

pub fn status_of(master: TestClient, panel_id: Str) -> Text {
  master.get("/panels/{panel_id}").text_at("status")
}
