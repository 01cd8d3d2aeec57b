import json
import tasks
import server/scenarios { anonymous, Reply, TestClient }
import server/two_worlds
import ./scenes {
  add_panel, claim_batch, count, cut, hire, hire_cutter, id_of, open_workshop, put_shape,
  hire_star_cutter, open_small_workshop, restart, with_server,
}

with scenarios

test "a cutter earns for surplus pieces but not broken ones, at the rate they claimed at" {
  with_server(() => {
    master = open_workshop()
    panel = add_panel(master, [("star", "green", 3), ("kite", "green", 2)])
    amina = hire_cutter(master, "amina", 0)
    _ = cut(amina, master, good: 8)
    kites = claim_batch(amina).text_at("id")
    _ = put_shape(master, "kite", 2, 1)
    _ = master.post("/panels/{panel}/cancel", "")
    _ = count(master, kites, 9)

    pay = master.get("/pay")
    expect pay.int_at("items.0.pieces_accepted") == 17
    expect pay.int_at("items.0.owed_centimes") == 8 * 50 + 9 * 20

    path = "/workers/{id_of(amina)}/pay"
    expect amina.get(path).body == pay.json_at("items.0")
    expect hire_cutter(master, "badr", 0).get(path).status() == 403
  })
}

test "a dismissed cutter is paid for their last batch, and only once if two payouts race" {
  with_server(() => {
    master = open_workshop()
    _ = add_panel(master, [("star", "green", 10)])
    amina = hire_cutter(master, "amina", 0)
    (worker, batch) = ("/workers/{id_of(amina)}", claim_batch(amina).text_at("id"))
    _ = master.post("{worker}/dismiss", "")
    _ = count(master, batch, 10)

    statuses = simulate(only: [], () => {
      tasks.map_index(2, _ => master.post("{worker}/payouts", `{"amount_centimes":500}`).status())
    })

    expect statuses.sorted() == [201, 409]
    expect master.get("{worker}/pay").int_at("owed_centimes") == 0
    expect master.get("{worker}/payouts").int_at("items.size") == 1
    expect master.post("{worker}/payouts", `{"amount_centimes":-1}`).status() == 400
  })
}

test "whatever fails, a count that's sent again is paid for and reserved once" {
  with_server(() => {
    master = open_workshop()
    panel = add_panel(master, [("star", "green", 10)])
    batch = claim_batch(hire_cutter(master, "amina", 0)).text_at("id")
    checker = master.with_header("idempotency-key", "first-count")
    reply = simulate(() => count(checker, batch, 4))
    if reply.end is :status(200) { expect master.get("/pay").int_at("items.size") == 1 }

    expect count(checker, batch, 4).status() == 200
    expect master.get("/pay").int_at("items.0.earned_centimes") == 200
    expect master.get("/panels/{panel}").int_at("missing") == 6
  })
}

fn pay(master: TestClient, cutter_id: Str, amount: Int) -> Reply {
  master.post("/workers/{cutter_id}/payouts", json.object().put("amount_centimes", amount).finish())
}

test "a mistyped payout is voided, and its amount is owed again" {
  with_server(() => {
    master = open_small_workshop(green_tiles: 40)
    _ = add_panel(master, [("star", "green", 24)])
    amina = hire_star_cutter(master)
    _ = cut(amina, master, good: 18)
    id = id_of(amina)
    mistyped = pay(master, id, 900)
    expect mistyped.json_at("voided_at") == "null"

    path = "/payouts/{mistyped.text_at("id")}/void"
    expect amina.post(path, "").status() == 403
    scenarios.wait(1h)
    voided = master.post(path, "")
    expect voided.status() == 200 and voided.int_at("amount_centimes") == 900
    expect voided.text_at("paid_at") == mistyped.text_at("paid_at")
    expect voided.text_at("voided_at").starts_with("2027-03-01T10:00")

    restart()
    report = amina.get("/workers/{id}/pay")
    expect ["earned", "paid", "owed"].map(it => report.int_at("{it}_centimes")) == [900, 0, 900]
    again = master.post(path, "")
    expect again.status() == 409 and again.text_at("error") == "already_void"
    expect master.post("/payouts/{id}/void", "").status() == 404

    meant = pay(master, id, 90)
    expect amina.get("/workers/{id}/pay").int_at("owed_centimes") == 810
    expect amina.get("/workers/{id}/payouts").json_at("items") == "[{meant.body},{voided.body}]"
  })
}

test "when two voids race, an overpaid and dismissed cutter's payout comes off once" {
  with_server(() => {
    master = open_workshop()
    _ = add_panel(master, [("star", "green", 10)])
    amina = hire_cutter(master, "amina", 0)
    (id, batch) = (id_of(amina), cut(amina, master, good: 10).text_at("id"))
    _ = pay(master, id, 400)
    path = "/payouts/{pay(master, id, 100).text_at("id")}/void"
    _ = master.put("/batches/{batch}/count", `{"good":2}`)
    _ = master.post("/workers/{id}/dismiss", "")

    statuses = simulate(only: [], () => tasks.map_index(2, _ => master.post(path, "").status()))
    expect statuses.sorted() == [200, 409]
    expect master.get("/workers/{id}/pay").int_at("owed_centimes") == -300
  })
}

// Returns a cutter, a checker and a setter who all have something to do, and a stranger.
fn others_at_work(master: TestClient) -> List<TestClient> {
  badr = hire_cutter(master, "badr", 0)
  _ = add_panel(master, [("kite", "green", 10)])
  _ = cut(badr, master, good: 10)
  _ = master.post("/workers/{id_of(badr)}/payouts", `{"amount_centimes":100}`)
  _ = add_panel(master, [("kite", "green", 500)])
  _ = claim_batch(badr)
  [
    badr,
    hire(master, "laila", `{"is_checker":true}`),
    hire(master, "omar", `{"is_setter":true}`),
    anonymous(),
  ]
}

test "no other worker can tell that a cutter has been paid" {
  set_time_limit(5m)
  two_worlds.run(with_server, worlds => {
    master = open_workshop()
    amina = hire_cutter(master, "amina", 0)
    _ = add_panel(master, [("star", "green", 10)])
    _ = cut(amina, master, good: 10)
    (outsiders, payouts) = (others_at_work(master), "/workers/{id_of(amina)}/payouts")
    _ = worlds.secretly(
      owner: amina,
      outsiders,
      () => master.post(payouts, `{"amount_centimes":500}`),
    )
  })
}

// A checker is left out, since they see each batch's rate and count.
test "no other cutter or setter can tell what a cutter has earned" {
  set_time_limit(5m)
  two_worlds.run(with_server, worlds => {
    master = open_workshop()
    amina = hire_cutter(master, "amina", 0)
    outsiders = others_at_work(master).filter(client => client.name != "laila")
    _ = add_panel(master, [("star", "green", 10)])
    _ = worlds.secretly_either(
      owner: amina,
      outsiders,
      () => earn(master, amina, rate: 70),
      () => earn(master, amina, rate: 90),
    )
  })
}

// Everyone sees the rates and the pieces, so these end up the same whatever the cutter earns.
fn earn(master: TestClient, cutter: TestClient, rate: Int) -> Reply {
  _ = put_shape(master, "star", 10, rate)
  reply = cut(cutter, master, good: 10)
  _ = put_shape(master, "star", 10, 50)
  reply
}
