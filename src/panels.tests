import tasks
import server/scenarios { kill, start }
import ./scenes {
  add_glaze, add_panel, claim_batch, cut, hire, hire_cutter, log_in, open_workshop, put_shape,
  delete_due, hire_star_cutter, open_workshop_of_fours, put_due, restart, status_of, with_server,
}

with scenarios

test "a panel is expanded into its kit, and outlasts a crash" {
  with_server(() => {
    master = log_in("master")
    _ = put_shape(master, "star", 4, 50)
    motif = `{"name":"row","design":{"pieces":[{"shape":"star","color":"green","count":8}]}}`
    _ = master.post("/motifs", motif)
    form = `{"title":"Fountain","design":{"motifs":[{"motif":"row","count":3}]}}`
    id = master.post("/panels", form).text_at("id")

    kill()
    start([])
    expect master.get("/panels/{id}").json_at("kit")
      == `[{"shape":"star","color":"green","glaze":null,"needed":24,"reserved":0}]`
    expect master.get("/panels/{id}/design").int_at("motifs.0.count") == 3
  })
}

test "a new panel isn't offered" {
  with_server(() => {
    master = log_in("master")
    _ = put_shape(master, "star", 4, 50)
    id = add_panel(master, [("star", "green", 1)])
    expect master.get("/panels?status=offered").int_at("items.size") == 0
    expect master.get("/panels?status=cutting").text_at("items.0.id") == id
    expect master.get("/panels").int_at("items.0.missing") == 1
  })
}

test "a setter takes a whole kit, and only they or the master can give it back or finish it" {
  with_server(() => {
    master = open_workshop()
    id = add_panel(master, [("star", "green", 10)])
    amina = hire_cutter(master, "amina", 0)
    omar = hire(master, "omar", `{"is_setter":true}`)
    said = hire(master, "said", `{"is_setter":true}`)
    _ = cut(amina, master, good: 9)
    expect omar.post("/panels/{id}/take", "").text_at("error") == "not_offered"

    _ = cut(amina, master, good: 1)
    expect amina.post("/panels/{id}/take", "").text_at("error") == "not_a_setter"
    expect omar.post("/panels/{id}/take", "").text_at("status") == "setting"
    expect master.get("/panels?status=offered").int_at("items.size") == 0
    for action in ["give-back", "finish"] {
      expect said.post("/panels/{id}/{action}", "").text_at("error") == "not_your_panel"
    }

    expect master.post("/panels/{id}/give-back", "").text_at("status") == "offered"
    _ = said.post("/panels/{id}/take", "")
    expect said.post("/panels/{id}/finish", "").status() == 200
    expect said.post("/panels/{id}/give-back", "").text_at("error") == "not_being_set"
    expect status_of(master, id) == "set"
  })
}

test "when two setters take a panel at the same moment, only one gets it" {
  with_server(() => {
    master = open_workshop()
    id = add_panel(master, [("star", "green", 10)])
    _ = cut(hire_cutter(master, "amina", 0), master, good: 10)
    setters = ["omar", "said"].map(name => hire(master, name, `{"is_setter":true}`))
    statuses = simulate(
      only: [],
      () => tasks.map_index(2, i => setters[i].post("/panels/{id}/take", "").status()),
    )
    expect statuses.sorted() == [200, 409]
  })
}

test "when a setter takes a panel just as the master takes its pieces, only one of them gets them" {
  with_server(() => {
    master = open_workshop()
    id = add_panel(master, [("star", "green", 10)])
    batch = cut(hire_cutter(master, "amina", 0), master, good: 10).text_at("id")
    _ = add_glaze(master, "green-2", "green", 100)
    omar = hire(master, "omar", `{"is_setter":true}`)
    (method, path, form) = each(
      ("POST", "/panels/{id}/cancel", ""),
      ("PUT", "/panels/{id}/glaze", `{"glaze":"green-2"}`),
      ("PUT", "/batches/{batch}/count", `{"good":9}`),
    )

    statuses = simulate(only: [], () => tasks.map_index(2, i => {
      reply = if i == 0 {
        omar.post("/panels/{id}/take", "")
      } else {
        master.call(method, path, form)
      }

      reply.status()
    }))

    expect statuses.sorted() == [200, 409]
    expect (status_of(master, id) == "setting") == (statuses[0] == 200)
    expect (master.get("/panels/{id}").int_at("missing") == 0) == (statuses[0] == 200)
  })
}

test "a canceled panel's pieces go to other panels, unless a setter has them" {
  with_server(() => {
    master = open_workshop()
    first = add_panel(master, [("star", "green", 10)])
    _ = cut(hire_cutter(master, "amina", 0), master, good: 10)
    second = add_panel(master, [("star", "green", 6)])
    expect master.post("/panels/{first}/cancel", "").text_at("status") == "canceled"
    expect master.get("/leftovers").int_at("items.0.pieces") == 4

    expect hire(master, "omar", `{"is_setter":true}`).post("/panels/{second}/take", "").status()
      == 200
    for id in [first, second] {
      expect master.post("/panels/{id}/cancel", "").text_at("error") == "not_open"
    }
  })
}

test "a panel whose glaze batch runs out starts that color again from another" {
  with_server(() => {
    master = open_workshop()
    _ = add_glaze(master, "blue-1", "blue", 2)
    id = add_panel(master, [("star", "blue", 18), ("kite", "green", 10)])
    amina = hire_cutter(master, "amina", 0)
    _ = cut(amina, master, good: 15)
    _ = cut(amina, master, good: 10)
    _ = add_glaze(master, "blue-2", "blue", 50)
    expect claim_batch(amina).text_at("error") == "no_work"

    path = "/panels/{id}/glaze"
    expect master.put(path, `{"glaze":"blue-1"}`).int_at("missing") == 3
    expect master.put(path, `{"glaze":"blue-2"}`).int_at("missing") == 18
    expect master.get("/leftovers").json_at("items")
      == `[{"glaze":"blue-1","color":"blue","shape":"star","pieces":15}]`
    expect claim_batch(amina).text_at("glaze") == "blue-2"

    expect master.put(path, `{"glaze":"red-1"}`).text_at("error") == "unknown_glaze"
    _ = add_glaze(master, "red-1", "red", 50)
    expect master.put(path, `{"glaze":"red-1"}`).text_at("error") == "wrong_color"
  })
}

test "only the master sets or clears a date, and it outlasts a crash" {
  with_server(() => {
    master = open_workshop_of_fours()
    dated = add_panel(master, [("star", "green", 8)], due: "2027-03-15")
    id = add_panel(master, [("star", "green", 8)])
    expect master.get("/panels/{dated}").text_at("due") == "2027-03-15"
    expect master.get("/panels").json_at("items.1.due") == "null"

    expect put_due(master, id, "2028-02-29").text_at("due") == "2028-02-29"
    restart()
    amina = hire_star_cutter(master)
    expect put_due(amina, id, "2027-03-15").status() == 403
      and delete_due(amina, id).status() == 403
    expect master.get("/panels/{id}").text_at("due") == "2028-02-29"

    for _ in 0..2 {
      reply = delete_due(master, id)
      expect reply.status() == 200 and reply.json_at("due") == "null"
    }

    expect put_due(master, "unknown", "2027-03-15").status() == 404
    expect delete_due(master, "unknown").status() == 404
  })
}

test "a date is a real day from 2000 to 2099" {
  with_server(() => {
    master = open_workshop_of_fours()
    id = add_panel(master, [("star", "green", 8)])
    design = master.get("/panels/{id}/design").body
    statuses = [
      (`"2000-01-01"`, 201, 200),
      (`"2099-12-31"`, 201, 200),
      (`"1999-12-31"`, 400, 400),
      (`"2100-01-01"`, 400, 400),
      (`"2027-02-29"`, 400, 400),
      (`"15/03/2027"`, 400, 400),
      (`"2027-3-15"`, 400, 400),
      (`"2027-03-15T00:00:00Z"`, 400, 400),
      (`""`, 400, 400),
      ("20270315", 400, 400),
      ("null", 201, 400),
    ]

    for (due, when_entered, when_set) in statuses {
      form = "\{\"title\":\"Panel\",\"due\":{due},\"design\":{design}}"
      expect master.post("/panels", form).status() == when_entered
      expect master.put("/panels/{id}/due", "\{\"due\":{due}}").status() == when_set
    }

    expect master.put("/panels/{id}/due", `{}`).status() == 400
  })
}

test "a panel keeps its date once it's with a setter, set or canceled" {
  with_server(() => {
    master = open_workshop_of_fours()
    id = add_panel(master, [("star", "green", 8)], due: "2027-03-01")
    _ = cut(hire_star_cutter(master), master, good: 8)
    expect put_due(master, id, "2027-03-15").text_at("status") == "offered"

    status = each("setting", "set", "canceled")
    if status == "canceled" {
      _ = master.post("/panels/{id}/cancel", "")
    } else {
      _ = hire(master, "omar", `{"is_setter":true}`).post("/panels/{id}/take", "")
      if status == "set" { _ = master.post("/panels/{id}/finish", "") }
    }

    for reply in [put_due(master, id, "2027-03-16"), delete_due(master, id)] {
      expect reply.status() == 409 and reply.text_at("error") == "not_open"
    }

    expect status_of(master, id) == status
    expect master.get("/panels/{id}").text_at("due") == "2027-03-15"
  })
}
