import tasks
import server/scenarios { anonymous, Reply, TestClient }
import server/two_worlds
import ./scenes {
  add_panel, claim_batch, count, cut, hire, hire_cutter, id_of, open_workshop, put_shape,
  with_server,
}

with scenarios

test "a cutter earns for surplus pieces but not broken ones, at the rate they claimed at" {
  with_server(() => {
    master = open_workshop()
    panel = add_panel(master, [("star", "green", 3), ("kite", "green", 2)])
    amina = hire_cutter(master, "amina", 0)
    _ = cut(amina, master, good: 8)
    kites = claim_batch(amina).text_at("id")
    _ = put_shape(master, "kite", 2, 1)
    _ = master.post("/panels/{panel}/cancel", "")
    _ = count(master, kites, 9)

    pay = master.get("/pay")
    expect pay.int_at("items.0.pieces_accepted") == 17
    expect pay.int_at("items.0.owed_centimes") == 8 * 50 + 9 * 20

    path = "/workers/{id_of(amina)}/pay"
    expect amina.get(path).body == pay.json_at("items.0")
    expect hire_cutter(master, "badr", 0).get(path).status() == 403
  })
}

test "a dismissed cutter is paid for their last batch, and only once if two payouts race" {
  with_server(() => {
    master = open_workshop()
    _ = add_panel(master, [("star", "green", 10)])
    amina = hire_cutter(master, "amina", 0)
    (worker, batch) = ("/workers/{id_of(amina)}", claim_batch(amina).text_at("id"))
    _ = master.post("{worker}/dismiss", "")
    _ = count(master, batch, 10)

    statuses = simulate(only: [], () => {
      tasks.map_index(2, _ => master.post("{worker}/payouts", `{"amount_centimes":500}`).status())
    })

    expect statuses.sorted() == [201, 409]
    expect master.get("{worker}/pay").int_at("owed_centimes") == 0
    expect master.get("{worker}/payouts").int_at("items.size") == 1
    expect master.post("{worker}/payouts", `{"amount_centimes":-1}`).status() == 400
  })
}

test "whatever fails, a count that's sent again is paid for and reserved once" {
  with_server(() => {
    master = open_workshop()
    panel = add_panel(master, [("star", "green", 10)])
    batch = claim_batch(hire_cutter(master, "amina", 0)).text_at("id")
    checker = master.with_header("idempotency-key", "first-count")
    reply = simulate(() => count(checker, batch, 4))
    if reply.end is :status(200) { expect master.get("/pay").int_at("items.size") == 1 }

    expect count(checker, batch, 4).status() == 200
    expect master.get("/pay").int_at("items.0.earned_centimes") == 200
    expect master.get("/panels/{panel}").int_at("missing") == 6
  })
}

// Returns a cutter, a checker and a setter who all have something to do, and a stranger.
fn others_at_work(master: TestClient) -> List<TestClient> {
  badr = hire_cutter(master, "badr", 0)
  _ = add_panel(master, [("kite", "green", 10)])
  _ = cut(badr, master, good: 10)
  _ = master.post("/workers/{id_of(badr)}/payouts", `{"amount_centimes":100}`)
  _ = add_panel(master, [("kite", "green", 500)])
  _ = claim_batch(badr)
  [
    badr,
    hire(master, "laila", `{"is_checker":true}`),
    hire(master, "omar", `{"is_setter":true}`),
    anonymous(),
  ]
}

test "no other worker can tell that a cutter has been paid" {
  set_time_limit(5m)
  two_worlds.run(with_server, worlds => {
    master = open_workshop()
    amina = hire_cutter(master, "amina", 0)
    _ = add_panel(master, [("star", "green", 10)])
    _ = cut(amina, master, good: 10)
    (outsiders, payouts) = (others_at_work(master), "/workers/{id_of(amina)}/payouts")
    _ = worlds.secretly(
      owner: amina,
      outsiders,
      () => master.post(payouts, `{"amount_centimes":500}`),
    )
  })
}

// A checker is left out, since they see each batch's rate and count.
test "no other cutter or setter can tell what a cutter has earned" {
  set_time_limit(5m)
  two_worlds.run(with_server, worlds => {
    master = open_workshop()
    amina = hire_cutter(master, "amina", 0)
    outsiders = others_at_work(master).filter(client => client.name != "laila")
    _ = add_panel(master, [("star", "green", 10)])
    _ = worlds.secretly_either(
      owner: amina,
      outsiders,
      () => earn(master, amina, rate: 70),
      () => earn(master, amina, rate: 90),
    )
  })
}

// Everyone sees the rates and the pieces, so these end up the same whatever the cutter earns.
fn earn(master: TestClient, cutter: TestClient, rate: Int) -> Reply {
  _ = put_shape(master, "star", 10, rate)
  reply = cut(cutter, master, good: 10)
  _ = put_shape(master, "star", 10, 50)
  reply
}
