import tasks
import server/scenarios { Reply, TestClient }
import ./scenes
import ./scenes {
  add_glaze, add_panel, claim_batch, count, cut, glaze_of, hire, hire_star_cutter,
  open_workshop_of_fours, restart, status_of, with_server, write_off, write_off_leftovers,
}

with scenarios

// The panel needs 8 green stars. Amina has had 11 accepted, so it's offered and 3 are left over.
type Workshop { master: TestClient, amina: TestClient, said: TestClient, panel: Text, batch: Text }

fn Workshop.new(green_tiles: Int = 100) -> Workshop {
  master = open_workshop_of_fours(green_tiles)
  (amina, said) = (hire_star_cutter(master), hire(master, "said", `{"is_setter":true}`))
  panel = add_panel(master, [("star", "green", 8)])
  batch = cut(amina, master, good: 11)
  expect batch.int_at("tiles") == 3
  Workshop { master, amina, said, panel, batch: batch.text_at("id") }
}

fn Workshop.break_stars(self, caller: TestClient, pieces: Int) -> Reply {
  write_off(caller, @panel, "star", "green", pieces)
}

// Returns the panel's status, the stars that it has reserved, and those that are left over.
fn Workshop.standing(self) -> (Text, Int, Int) {
  (panel, leftovers) = (@master.get("/panels/{@panel}"), @master.get("/leftovers"))
  left = if leftovers.int_at("items.size") == 0 { 0 } else { leftovers.int_at("items.0.pieces") }
  (panel.text_at("status"), panel.int_at("kit.0.reserved"), left)
}

fn Workshop.have_said(self, action: Str) -> Reply { @said.post("/panels/{@panel}/{action}", "") }

fn Workshop.earned(self) -> Int { @master.get("/pay").int_at("items.0.earned_centimes") }

// Whether the list has just these write-offs of the panel's stars from green-1, in this order.
fn Workshop.lists(self, amounts: [Int]) -> Bool {
  items = amounts.map(pieces => {
    "\{\"panel\":\"{@panel}\",\"shape\":\"star\",\"glaze\":\"green-1\",\"pieces\":{pieces}}"
  })

  @master.get("/write-offs").json_at("items") == "[{items.join(",")}]"
}

fn is_conflict(reply: Reply, code: Str) -> Bool {
  reply.status() == 409 and reply.text_at("error") == code
}

test "leftovers replace what's written off, and a restart keeps it" {
  with_server(() => {
    shop = Workshop()
    reply = shop.break_stars(shop.master, 2)
    expect reply.status() == 200 and reply.body == shop.master.get("/panels/{shop.panel}").body

    if each(false, true) { restart() }
    expect shop.standing() == ("offered", 8, 1)
    expect shop.lists([2]) and shop.earned() == 550
  })
}

test "what the leftovers can't replace is cut again, and isn't the cutter's breakage" {
  with_server(() => {
    shop = Workshop()
    expect shop.break_stars(shop.master, 5).int_at("missing") == 2
    expect shop.standing() == ("cutting", 6, 0)
    expect shop.master.get("/panels?status=offered").int_at("items.size") == 0

    batch = claim_batch(shop.amina)
    expect batch.int_at("tiles") == 1 and batch.int_at("expected_breakage_percent") == 10
    _ = count(shop.master, batch.text_at("id"), 4)
    expect shop.standing() == ("offered", 8, 2) and shop.earned() == 750
  })
}

test "a setter writes off pieces only while they have the panel" {
  with_server(() => {
    shop = Workshop()
    expect shop.break_stars(shop.said, 1).status() == 403

    setter = shop.have_said("take").text_at("setter")
    expect shop.break_stars(shop.said, 3).text_at("setter") == setter
    expect shop.standing() == ("setting", 8, 0)
    for other in [shop.amina, hire(shop.master, "omar", `{"is_setter":true}`)] {
      expect shop.break_stars(other, 1).status() == 403
    }

    expect shop.have_said("finish").status() == 200
    for caller in [shop.master, shop.said] {
      expect is_conflict(shop.break_stars(caller, 1), "not_open")
    }

    expect shop.lists([3]) and shop.earned() == 550
  })
}

test "a setter's panel goes back to the queue if the leftovers can't make it whole again" {
  with_server(() => {
    shop = Workshop()
    omar = hire(shop.master, "omar", `{"is_setter":true}`)
    _ = shop.have_said("take")
    caller = each(shop.said, shop.master)
    expect is_conflict(shop.break_stars(caller, 9), "not_reserved")
    expect shop.standing() == ("setting", 8, 3) and shop.lists([])

    reply = shop.break_stars(caller, 4)
    expect reply.status() == 200 and reply.json_at("setter") == "null"
    expect shop.standing() == ("cutting", 7, 0) and shop.lists([4])
    expect is_conflict(omar.post("/panels/{shop.panel}/take", ""), "not_offered")
    expect shop.break_stars(shop.said, 1).status() == 403

    expect cut(shop.amina, shop.master, good: 4).int_at("tiles") == 1
    expect shop.standing() == ("offered", 8, 3)
  })
}

test "a panel that's sent back is planned for like any other, in the same change" {
  with_server(() => {
    shop = Workshop(green_tiles: 3)
    _ = add_glaze(shop.master, "green-2", "green", 3)
    canceled = add_panel(shop.master, [("star", "green", 8)])
    expect cut(shop.amina, shop.master, good: 8).text_at("glaze") == "green-2"
    _ = shop.master.post("/panels/{canceled}/cancel", "")
    _ = shop.have_said("take")
    _ = shop.break_stars(shop.said, 3)

    reply = shop.break_stars(shop.said, 8)
    expect reply.status() == 200 and reply.json_at("setter") == "null"
    expect reply.text_at("kit.0.glaze") == "green-2" and shop.standing() == ("offered", 8, 0)
  })
}

test "when a write-off races another use of the same pieces, only one of them gets them" {
  with_server(() => {
    shop = Workshop()
    rival = each("write-off", "correction", "setter")
    statuses = simulate(only: [], () => tasks.map_index(2, i => {
      reply = match (i, rival) {
        (1, "correction") => shop.master.put("/batches/{shop.batch}/count", `{"good":4}`)
        (1, "setter") => shop.have_said("take")
        else => shop.break_stars(shop.master, 6)
      }

      reply.status()
    }))

    // A setter who got there first loses the panel again.
    expect if rival == "setter" {
      statuses == [200, 200] or statuses == [200, 409]
    } else {
      statuses.sorted() == [200, 409]
    }

    if statuses[0] == 200 or rival == "write-off" {
      expect shop.standing() == ("cutting", 5, 0) and shop.lists([6])
    } else {
      expect shop.standing() == ("cutting", 4, 0) and shop.lists([])
    }
  })
}

test "whatever fails, a write-off that's sent again is made once" {
  with_server(() => {
    shop = Workshop()
    master = shop.master.with_header("idempotency-key", "dropped")
    reply = simulate(() => shop.break_stars(master, 2))
    if reply.end is :status(200) { expect shop.lists([2]) }

    expect shop.break_stars(master, 2).status() == 200
    expect shop.standing() == ("offered", 8, 1) and shop.lists([2])
  })
}

test "only reserved pieces are written off, and none from a canceled panel" {
  with_server(() => {
    shop = Workshop()
    for (shape, color, pieces) in [
      ("star", "green", 9),
      ("star", "green", 1_000_000),
      ("kite", "green", 1),
      ("star", "blue", 1),
      ("unknown", "green", 1),
    ] {
      expect is_conflict(write_off(shop.master, shop.panel, shape, color, pieces), "not_reserved")
    }

    for pieces in [-1, 0, 1_000_001] {
      expect shop.break_stars(shop.master, pieces).status() == 400
    }

    expect write_off(shop.master, "unknown", "star", "green", 1).status() == 404
    expect shop.standing() == ("offered", 8, 3)

    _ = shop.master.post("/panels/{shop.panel}/cancel", "")
    expect is_conflict(shop.break_stars(shop.master, 1), "not_open")
    expect shop.lists([])
    for worker in [shop.amina, shop.said] { expect worker.get("/write-offs").status() == 403 }
  })
}

test "a lower count can't take back pieces that were written off" {
  with_server(() => {
    shop = Workshop()
    _ = shop.break_stars(shop.master, 5)
    path = "/batches/{shop.batch}/count"
    expect is_conflict(shop.master.put(path, `{"good":4}`), "pieces_in_use")
    expect shop.master.put(path, `{"good":5}`).status() == 200
    expect shop.standing() == ("cutting", 0, 0)
    expect shop.earned() == 250 and shop.lists([5])
  })
}

test "a panel lets go of an empty glaze batch once its last piece is written off" {
  with_server(() => {
    shop = Workshop(green_tiles: 3)
    _ = add_glaze(shop.master, "green-2", "green", 100)
    _ = shop.break_stars(shop.master, 8)
    expect shop.standing() == ("cutting", 3, 0)
    expect glaze_of(shop.master, shop.panel) == `"green-1"`
    expect shop.master.get("/schedule").json_at("panels.0.held_up") == "true"

    expect shop.break_stars(shop.master, 3).text_at("kit.0.glaze") == "green-2"
    batch = claim_batch(shop.amina)
    expect batch.int_at("tiles") == 3 and batch.text_at("glaze") == "green-2"
    expect shop.lists([8, 3])
  })
}

test "a write-off takes nothing from another panel, even one with a later date" {
  with_server(() => {
    shop = Workshop()
    other = add_panel(shop.master, [("star", "green", 2)])
    _ = scenes.put_due(shop.master, shop.panel, "2027-03-02")
    _ = shop.break_stars(shop.master, 3)
    expect shop.standing() == ("cutting", 6, 0) and status_of(shop.master, other) == "offered"
  })
}

test "the list comes in pages, oldest first, across a restart" {
  with_server(() => {
    shop = Workshop()
    for pieces in [3, 1] { _ = shop.break_stars(shop.master, pieces) }
    restart()
    _ = shop.break_stars(shop.master, 2)

    first = shop.master.get("/write-offs?limit=2")
    expect [0, 1].map(at => first.int_at("items.{at}.pieces")) == [3, 1]
    last = shop.master.get("/write-offs?limit=2&cursor={first.text_at("next")}")
    expect last.int_at("items.size") == 1 and last.int_at("items.0.pieces") == 2
    expect last.json_at("next") == "null"
  })
}

fn workshop_with_panel_set() -> Workshop {
  shop = Workshop()
  for action in ["take", "finish"] { _ = shop.have_said(action) }
  shop
}

fn Workshop.drop_stars(self, caller: TestClient, pieces: Int) -> Reply {
  write_off_leftovers(caller, "green-1", "star", pieces)
}

test "leftovers that are written off are listed with no panel, and no new panel gets them" {
  with_server(() => {
    shop = workshop_with_panel_set()
    reply = shop.drop_stars(shop.master, 2)
    expect reply.status() == 200
    expect reply.body == `{"panel":null,"shape":"star","glaze":"green-1","pieces":2}`

    if each(false, true) { restart() }
    expect shop.master.get("/write-offs").json_at("items") == "[{reply.body}]"
    expect shop.standing() == ("set", 8, 1) and shop.earned() == 550

    next = shop.master.get("/panels/{add_panel(shop.master, [("star", "green", 3)])}")
    expect next.text_at("status") == "cutting" and next.int_at("kit.0.reserved") == 1
  })
}

test "only the master writes off leftovers, only those that there are, and for good" {
  with_server(() => {
    shop = workshop_with_panel_set()
    for (glaze, shape, pieces) in [
      ("green-1", "star", 4),
      ("green-1", "star", 1_000_000),
      ("green-1", "kite", 1),
      ("green-1", "unknown", 1),
      ("green-9", "star", 1),
    ] {
      reply = write_off_leftovers(shop.master, glaze, shape, pieces)
      expect is_conflict(reply, "too_few_leftovers")
    }

    for pieces in [-1, 0, 1_000_001] { expect shop.drop_stars(shop.master, pieces).status() == 400 }

    for worker in [shop.said, shop.amina] { expect shop.drop_stars(worker, 1).status() == 403 }
    expect shop.standing() == ("set", 8, 3) and shop.lists([])

    expect shop.drop_stars(shop.master, 3).status() == 200
    expect shop.master.get("/leftovers").int_at("items.size") == 0
    correction = shop.master.put("/batches/{shop.batch}/count", `{"good":10}`)
    expect is_conflict(correction, "pieces_in_use")
  })
}

test "writing off leftovers chooses glaze batches" {
  with_server(() => {
    shop = Workshop(green_tiles: 9)
    _ = add_panel(shop.master, [("kite", "green", 14)])
    waiting = add_panel(shop.master, [("kite", "green", 8)])
    _ = claim_batch(hire(shop.master, "badr", `{"skills":["kite"],"starting_breakage_percent":0}`))
    expect glaze_of(shop.master, waiting) == "null"

    _ = shop.drop_stars(shop.master, 1)
    expect glaze_of(shop.master, waiting) == `"green-1"`
  })
}

test "when the store and a setter write off the same leftovers, each piece goes once" {
  with_server(() => {
    shop = Workshop()
    _ = shop.have_said("take")
    statuses = simulate(only: [], () => tasks.map_index(2, i => {
      reply = if i == 0 { shop.drop_stars(shop.master, 2) } else { shop.break_stars(shop.said, 2) }
      reply.status()
    }))

    expect statuses == [200, 200] or statuses == [409, 200]
    expect shop.standing() == if statuses[0] == 200 { ("cutting", 7, 0) } else { ("setting", 8, 1) }
  })
}
