import json
import tasks
import server/scenarios { TestClient }
import ./scenes
import ./scenes {
  add_glaze, add_panel, claim_batch, count, cut, glaze_of, hire, hire_cutter, id_of, open_workshop,
  hire_star_cutter, open_small_workshop, restart, status_of, take_stock, with_server,
}

with scenarios

test "a panel is offered once its last piece is accepted, and not before" {
  with_server(() => {
    master = open_workshop()
    id = add_panel(master, [("star", "green", 20)])
    amina = hire_cutter(master, "amina", 0)
    expect cut(amina, master, good: 19).int_at("count.broken") == 1
    expect status_of(master, id) == "cutting"

    expect cut(amina, master, good: 8).int_at("tiles") == 1
    expect master.get("/panels?status=offered").text_at("items.0.id") == id
    expect master.get("/leftovers").json_at("items")
      == `[{"glaze":"green-1","color":"green","shape":"star","pieces":7}]`
  })
}

test "a new panel takes leftovers, even when another glaze batch has more tiles" {
  with_server(() => {
    master = open_workshop()
    _ = add_panel(master, [("star", "green", 1)])
    _ = cut(hire_cutter(master, "amina", 0), master, good: 10)
    _ = add_glaze(master, "green-2", "green", 5_000)

    id = add_panel(master, [("star", "green", 9)])
    expect status_of(master, id) == "offered" and glaze_of(master, id) == `"green-1"`
    expect master.get("/leftovers").int_at("items.size") == 0
  })
}

test "leftovers never top up a panel that has another glaze batch" {
  with_server(() => {
    master = open_workshop()
    _ = add_panel(master, [("star", "green", 1)])
    amina = hire_cutter(master, "amina", 0)
    _ = cut(amina, master, good: 10)
    _ = master.put("/glazes/green-1/tiles", `{"tiles":0}`)
    _ = add_glaze(master, "green-2", "green", 100)

    id = add_panel(master, [("star", "green", 10)])
    expect cut(amina, master, good: 9).text_at("glaze") == "green-2"
    expect master.get("/panels/{id}").int_at("missing") == 1
    expect master.get("/leftovers").int_at("items.0.pieces") == 9
  })
}

test "pieces go first to a panel that they complete" {
  with_server(() => {
    master = open_workshop()
    nearer = add_panel(master, [("star", "green", 3), ("kite", "green", 2)])
    completed = add_panel(master, [("star", "green", 10)])
    _ = cut(hire_cutter(master, "amina", 0), master, good: 10)
    expect status_of(master, completed) == "offered" and status_of(master, nearer) == "cutting"
  })
}

test "only a checker counts, never their own batch, and no more than the tiles could give" {
  with_server(() => {
    master = open_workshop()
    _ = add_panel(master, [("star", "green", 30)])
    amina = hire(master, "amina", `{"skills":["star"],"is_checker":true}`)
    id = claim_batch(amina).text_at("id")
    expect count(amina, id, 40).text_at("error") == "own_batch"
    expect count(hire_cutter(master, "badr", 0), id, 40).text_at("error") == "not_a_checker"

    laila = hire(master, "laila", `{"is_checker":true}`)
    expect count(laila, id, 41).text_at("error") == "too_many_pieces"
    expect count(laila, id, 31, unused_tiles: 1).text_at("error") == "too_many_pieces"
    expect count(laila, id, 0, unused_tiles: 5).text_at("error") == "too_many_tiles"
    expect count(laila, id, -1).status() == 400

    expect count(laila, id, 30, unused_tiles: 1).int_at("count.broken") == 0
    expect master.get("/glazes").int_at("items.0.tiles") == 97
  })
}

test "when two checkers count one batch at the same moment, only one count stands" {
  with_server(() => {
    master = open_workshop()
    panel = add_panel(master, [("star", "green", 10)])
    id = claim_batch(hire_cutter(master, "amina", 0)).text_at("id")
    checkers = [master, hire(master, "laila", `{"is_checker":true}`)]
    statuses = simulate(only: [], () => tasks.map_index(2, i => count(checkers[i], id, 5).status()))
    expect statuses.sorted() == [200, 409]
    expect master.get("/panels/{panel}").int_at("missing") == 5
  })
}

test "a lower count takes leftovers, then pieces from the queue, and then withdraws an offer" {
  with_server(() => {
    master = open_workshop()
    whole = add_panel(master, [("star", "green", 5)])
    amina = hire_cutter(master, "amina", 0)
    path = "/batches/{cut(amina, master, good: 10).text_at("id")}/count"
    partial = add_panel(master, [("star", "green", 3), ("kite", "green", 9)])

    for (good, whole_lacks, partial_lacks) in [(8, 0, 9), (6, 0, 11), (4, 1, 12), (10, 0, 9)] {
      expect master.put(path, json.object().put("good", good).finish()).status() == 200
      expect master.get("/panels/{whole}").int_at("missing") == whole_lacks
      expect (status_of(master, whole) == "offered") == (whole_lacks == 0)
      expect master.get("/panels/{partial}").int_at("missing") == partial_lacks
      expect master.get("/pay").int_at("items.0.earned_centimes") == good * 50
    }
  })
}

test "a correction can't take a setter's pieces, and one after payday leaves an advance" {
  with_server(() => {
    master = open_workshop()
    panel = add_panel(master, [("star", "green", 5)])
    amina = hire_cutter(master, "amina", 0)
    id = claim_batch(amina).text_at("id")
    path = "/batches/{id}/count"
    expect master.put(path, `{"good":10}`).text_at("error") == "not_counted"

    _ = count(master, id, 10)
    _ = master.post("/workers/{id_of(amina)}/payouts", `{"amount_centimes":500}`)
    _ = hire(master, "omar", `{"is_setter":true}`).post("/panels/{panel}/take", "")
    expect master.put(path, `{"good":4}`).text_at("error") == "pieces_in_use"
    expect master.get("/pay").int_at("items.0.owed_centimes") == 0

    expect master.put(path, `{"good":5}`).status() == 200
    expect master.get("/pay").int_at("items.0.owed_centimes") == -250
  })
}

test "a correction takes back tiles that weren't really returned, if they're still there" {
  with_server(() => {
    master = open_workshop()
    _ = add_panel(master, [("star", "green", 30)])
    _ = take_stock(master, "green-1", 4)
    amina = hire_cutter(master, "amina", 0)
    id = claim_batch(amina).text_at("id")
    _ = count(master, id, 10, unused_tiles: 2)
    expect claim_batch(amina).int_at("tiles") == 2 and green_tiles(master) == 1
    expect master.put("/batches/{id}/count", `{"good":10}`).text_at("error") == "tiles_in_use"
    expect master.put("/batches/{id}/count", `{"good":10,"unused_tiles":1}`).status() == 200
    expect master.get("/glazes").int_at("items.0.tiles") == 0
  })
}

fn green_tiles(master: TestClient) -> Int { master.get("/glazes").int_at("items.0.tiles") }

test "a correction doesn't add tiles that a stocktake has already found" {
  with_server(() => {
    master = open_small_workshop(green_tiles: 40)
    _ = add_panel(master, [("star", "green", 24)])
    path = "/batches/{cut(hire_star_cutter(master), master, good: 18).text_at("id")}/count"
    expect green_tiles(master) == 33

    _ = take_stock(master, "green-1", 35)
    for (unused_tiles, broken) in [(2, 2), (1, 6)] {
      if each(false, true) { restart() }
      form = json.object().put("good", 18).put("unused_tiles", unused_tiles).finish()
      expect master.put(path, form).int_at("count.broken") == broken
      expect green_tiles(master) == 35
    }
  })
}

test "only a stocktake after the first count keeps a correction off the shelf" {
  with_server(() => {
    master = open_small_workshop(green_tiles: 40)
    _ = add_panel(master, [("star", "green", 24)])
    id = claim_batch(hire_star_cutter(master)).text_at("id")
    _ = take_stock(master, "green-1", 30)
    _ = count(master, id, 18)
    expect green_tiles(master) == 30
    _ = master.put("/batches/{id}/count", `{"good":18,"unused_tiles":2}`)
    expect green_tiles(master) == 32

    _ = take_stock(master, "green-1", 0)
    expect master.put("/batches/{id}/count", `{"good":18,"unused_tiles":0}`).status() == 200
    expect green_tiles(master) == 0
  })
}

test "a stocktake counts even if it changes nothing, but only for its own glaze batch" {
  with_server(() => {
    master = open_small_workshop(green_tiles: 40)
    _ = add_glaze(master, "white-1", "white", 33)
    _ = add_panel(master, [("star", "green", 24)])
    id = cut(hire_star_cutter(master), master, good: 18).text_at("id")
    (glaze, tiles) = each(("green-1", 33), ("white-1", 35))
    _ = take_stock(master, glaze, 33)
    expect master.put("/batches/{id}/count", `{"good":18,"unused_tiles":2}`).status() == 200
    expect green_tiles(master) == tiles
  })
}

test "a lower count withdraws the offer with the latest date, and then the newest" {
  with_server(() => {
    master = scenes.open_workshop_of_fours()
    older = add_panel(master, [("star", "green", 8)])
    newer = add_panel(master, [("star", "green", 8)], due: "2027-03-10")
    amina = hire_cutter(master, "amina", 10)
    expect cut(amina, master, good: 12).int_at("tiles") == 3
    second = cut(amina, master, good: 4)
    expect second.int_at("tiles") == 2
    expect [older, newer].all(id => status_of(master, id) == "offered")

    due: Str? = each(none, "2027-03-11", "2027-03-10")
    if due is some(day) { _ = scenes.put_due(master, older, day) }
    expect master.put("/batches/{second.text_at("id")}/count", `{"good":1}`).status() == 200
    (kept, withdrawn) = if due == "2027-03-10" { (older, newer) } else { (newer, older) }
    expect status_of(master, kept) == "offered"
    expect master.get("/panels/{withdrawn}").int_at("kit.0.reserved") == 5
  })
}
