// Tests of the whole server, which find each route by themselves.
import server/access_test { Customer }
import server/request_search
import server/scenarios
import ./scenes {
  add_glaze, add_panel, claim_batch, cut, hire, hire_cutter, id_of, log_in, put_shape, start_with,
}

// The master has a forerunner for each crew's set-up to dismiss.
fn with_earlier_masters(scene: fn()) {
  scenarios.run(main, autostart: false, () => {
    for name in access_test.names { start_with("{name}-founder") }
    start_with("master")
    scene()
  })
}

// Takes a panel from its design to its setter, with small numbers so that limits are in reach.
// Everyone shares the one workshop, so what's tested is the roles.
fn set_up_crew(name: Str) -> Customer {
  master = log_in("master")
  for shape in ["star", "kite"] { _ = put_shape(master, shape, 2, 50) }
  for glaze in ["{name}-1", "{name}-2"] { _ = add_glaze(master, glaze, name, 6) }
  pieces = "[\{\"shape\":\"star\",\"color\":\"{name}\",\"count\":2}]"
  _ = master.post("/motifs", "\{\"name\":\"{name}\",\"design\":\{\"pieces\":{pieces}}}")

  cutter = hire_cutter(master, "{name}-cutter", 0)
  checker = hire(master, "{name}-checker", `{"is_checker":true}`)
  setter = hire(master, "{name}-setter", `{"is_setter":true}`)
  leaver =
    hire(master, "{name}-leaver", `{"skills":["star","kite"],"is_checker":true,"is_setter":true}`)

  panels = List.filled_by(3, _ => add_panel(master, [("star", name, 2)]))
  _ = master.put("/panels/{panels[2]}/glaze", "\{\"glaze\":\"{name}-2\"}")
  for worker in [cutter, leaver] { _ = cut(worker, checker, good: 2) }
  batch = cut(cutter, checker, good: 1).text_at("id")
  _ = master.put("/batches/{batch}/count", `{"good":2}`)
  payouts = List.filled_by(2, _ => {
    master.post("/workers/{id_of(cutter)}/payouts", `{"amount_centimes":50}`).text_at("id")
  })

  _ = master.post("/payouts/{payouts[0]}/void", "")
  for action in ["take", "give-back", "take", "finish"] {
    _ = setter.post("/panels/{panels[0]}/{action}", "")
  }

  _ = setter.post("/panels/{panels[1]}/take", "")
  canceled = add_panel(master, [("kite", name, 1)])
  spare = cut(cutter, checker, good: 2).text_at("glaze")
  _ = master.post("/panels/{canceled}/cancel", "")
  _ = scenes.write_off_leftovers(master, spare, "kite", 2)

  // The panel that's left waiting has no date, or the next crew's cutters would work on it.
  waiting = add_panel(master, [("star", name, 1), ("kite", name, 2)], due: "2027-03-15")
  _ = scenes.delete_due(master, waiting)
  _ = scenes.put_due(master, panels[2], "2027-03-10")
  _ = claim_batch(cutter)
  _ = master.post("/workers/{id_of(leaver)}/dismiss", "")
  _ = master.post("/masters/{name}-founder/dismiss", "")

  Customer {
    people: [master, cutter, checker, setter],
    refused: [
      (cutter, "POST PUT DELETE /* except /logout /password /login /batches"),
      (checker, "POST PUT DELETE /* except /logout /password /login /batches/:id/count"),
      (checker, "PUT /batches/:id/count"),
      // This test can't guess a password, so workers.tests tries those two routes.
      (leaver, "GET POST PUT DELETE /* except /login /password /healthz"),
      (
        setter,
        "POST PUT DELETE /* except /logout /password /login /panels/:id/take /panels/:id/give-back /panels/:id/finish /panels/:id/write-off",
      ),
    ]
      + [cutter, checker, setter].map(
        worker => (worker, "GET /pay /schedule /tile-needs /workers /write-offs")
      ),
  }
}

test "each route refuses strangers and the wrong trades" with scenarios {
  set_time_limit(5m)
  access_test.run(with_earlier_masters, set_up_crew, [:shared("/*")])
}

test "no sequence of requests breaks a rule" (seed: request_search.Seed) with scenarios {
  set_time_limit(5m)
  request_search.run(with_earlier_masters, seed, set_up_crew)
}
