import tasks
import server/scenarios
import ./scenes {
  add_glaze, add_panel, claim_batch, hire, hire_cutter, insist_on, open_workshop, with_server,
}

with scenarios

test "a batch is sized for its cutter's breakage, in whole tiles" {
  with_server(() => {
    master = open_workshop()
    _ = add_panel(master, [("star", "green", 75)])
    (percent, tiles) = each((0, 8), (25, 10), (50, 15))
    batch = claim_batch(hire_cutter(master, "amina", percent))
    expect batch.int_at("tiles") == tiles and batch.int_at("pieces") == tiles * 10
    expect master.get("/glazes").int_at("items.0.tiles") == 100 - tiles
  })
}

test "the panel nearest to completion goes first, and its widest gap" {
  with_server(() => {
    master = open_workshop()
    _ = add_panel(master, [("star", "green", 90)])
    _ = add_panel(master, [("star", "green", 10), ("kite", "green", 30)])
    amina = hire_cutter(master, "amina", 0)
    for (shape, pieces) in [("kite", 30), ("star", 10), ("star", 90)] {
      batch = claim_batch(amina)
      expect batch.text_at("shape") == shape and batch.int_at("pieces") == pieces
    }

    expect claim_batch(amina).text_at("error") == "hands_full"
    expect claim_batch(hire_cutter(master, "badr", 0)).text_at("error") == "no_work"
  })
}

test "a panel that can't be finished waits behind one that can" {
  with_server(() => {
    master = open_workshop()
    _ = add_panel(master, [("star", "green", 10), ("star", "blue", 1)])
    _ = add_panel(master, [("kite", "green", 90)])
    amina = hire_cutter(master, "amina", 0)
    expect claim_batch(amina).text_at("shape") == "kite"
    expect claim_batch(amina).text_at("shape") == "star"
  })
}

test "two panels can't both count on a glaze batch's last pieces" {
  with_server(() => {
    master = open_workshop()
    for color in ["blue", "white"] { _ = add_glaze(master, "{color}-1", color, 100) }
    first = add_panel(master, [("star", "green", 10)])
    second = add_panel(master, [("star", "green", 10), ("kite", "blue", 10)])
    _ = add_panel(master, [("kite", "white", 90)])
    insist_on(master, "green-1", [first, second])
    _ = master.put("/glazes/green-1/tiles", `{"tiles":1}`)

    amina = hire_cutter(master, "amina", 0)
    for color in ["green", "white", "blue"] { expect claim_batch(amina).text_at("color") == color }
  })
}

test "a cutter gets only their own shapes, within their limit and the tiles on the shelf" {
  with_server(() => {
    master = open_workshop()
    id = add_panel(master, [("star", "green", 500), ("kite", "green", 100)])
    insist_on(master, "green-1", [id])
    _ = master.put("/glazes/green-1/tiles", `{"tiles":3}`)
    badr = hire(master, "badr", `{"skills":["kite"],"max_batch_pieces":25}`)
    for pieces in [20, 10] {
      batch = claim_batch(badr)
      expect batch.text_at("shape") == "kite" and batch.int_at("pieces") == pieces
    }

    expect claim_batch(badr).text_at("error") == "no_work"
    expect claim_batch(master).text_at("error") == "not_a_cutter"
  })
}

test "pieces that are being cut count toward the choice of a glaze batch" {
  with_server(() => {
    master = open_workshop()
    _ = add_glaze(master, "blue-1", "blue", 11)
    _ = add_panel(master, [("star", "blue", 90)])
    expect claim_batch(hire_cutter(master, "amina", 10)).int_at("tiles") == 10
    expect scenes.glaze_of(master, add_panel(master, [("star", "blue", 9)])) == `"blue-1"`
  })
}

test "cutters who claim at the same moment don't get the same work" {
  with_server(() => {
    master = open_workshop()
    _ = add_panel(master, [("star", "green", 10)])
    cutters = [hire_cutter(master, "amina", 0), hire_cutter(master, "badr", 0)]
    statuses = simulate(only: [], () => tasks.map_index(2, i => claim_batch(cutters[i]).status()))
    expect statuses.sorted() == [201, 409]
  })
}
