import server/scenarios
import ./scenes {
  add_glaze, add_panel, cut, glaze_of, hire_cutter, log_in, open_workshop, put_shape, status_of,
  with_server,
}

with scenarios

test "a color waits for one glaze batch that covers all of its shapes" {
  with_server(() => {
    master = log_in("master")
    for shape in ["star", "kite"] { _ = put_shape(master, shape, 10, 50) }
    _ = add_glaze(master, "white-1", "white", 100)
    _ = add_glaze(master, "green-1", "green", 10)
    _ = add_glaze(master, "green-2", "green", 10)
    id = add_panel(master, [("star", "green", 90), ("kite", "green", 90)])
    expect glaze_of(master, id) == "null"

    _ = master.put("/glazes/green-2/tiles", `{"tiles":20}`)
    expect glaze_of(master, id) == `"green-2"`
  })
}

test "the same tiles aren't promised to two panels" {
  with_server(() => {
    master = log_in("master")
    _ = put_shape(master, "star", 10, 50)
    larger = add_panel(master, [("star", "green", 90)])
    smaller = add_panel(master, [("star", "green", 45)])
    _ = add_glaze(master, "green-1", "green", 14)
    expect glaze_of(master, smaller) == `"green-1"` and glaze_of(master, larger) == "null"

    _ = add_glaze(master, "green-2", "green", 10)
    expect glaze_of(master, smaller) == `"green-1"` and glaze_of(master, larger) == `"green-2"`
  })
}

test "a panel that has just been given its glaze batch takes its place in the queue for pieces" {
  with_server(() => {
    master = open_workshop()
    canceled = add_panel(master, [("star", "green", 10)])
    _ = cut(hire_cutter(master, "amina", 0), master, good: 10)
    _ = master.put("/glazes/green-1/tiles", `{"tiles":7}`)
    larger = add_panel(master, [("star", "green", 50)])
    smaller = add_panel(master, [("star", "green", 15)])
    expect glaze_of(master, smaller) == "null"

    _ = master.post("/panels/{canceled}/cancel", "")
    expect master.get("/panels/{smaller}").int_at("missing") == 5
    expect master.get("/panels/{larger}").int_at("missing") == 50
  })
}

test "a glaze batch's last pieces go to a panel that they're enough for" {
  with_server(() => {
    master = open_workshop()
    _ = add_glaze(master, "blue-1", "blue", 100)
    finishable = add_panel(master, [("star", "green", 10), ("kite", "blue", 20)])
    stranded = add_panel(master, [("star", "green", 15)])
    _ = master.put("/glazes/green-1/tiles", `{"tiles":1}`)

    amina = hire_cutter(master, "amina", 0)
    expect cut(amina, master, good: 10).text_at("glaze") == "green-1"
    expect cut(amina, master, good: 20).text_at("glaze") == "blue-1"
    expect status_of(master, finishable) == "offered"
    expect master.get("/panels/{stranded}").int_at("missing") == 15
  })
}

test "when a whole panel takes most of the last pieces, the rest go where they're still enough" {
  with_server(() => {
    master = open_workshop()
    _ = add_glaze(master, "blue-1", "blue", 100)
    canceled = add_panel(master, [("star", "green", 12)])
    _ = cut(hire_cutter(master, "amina", 0), master, good: 12)
    nearest = add_panel(master, [("star", "green", 6), ("kite", "blue", 1)])
    whole = add_panel(master, [("star", "green", 8)])
    finishable = add_panel(master, [("star", "green", 4), ("kite", "blue", 20)])
    _ = master.put("/glazes/green-1/tiles", `{"tiles":0}`)

    _ = master.post("/panels/{canceled}/cancel", "")
    expect status_of(master, whole) == "offered"
    expect master.get("/panels/{finishable}").int_at("missing") == 20
    expect master.get("/panels/{nearest}").int_at("missing") == 7
  })
}
