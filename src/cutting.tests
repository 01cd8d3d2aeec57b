import tasks
import server/scenarios { TestClient }
import ./scenes {
  add_glaze, add_panel, claim_batch, hire, hire_cutter, insist_on, open_workshop, with_server, cut,
  open_workshop_of_fours, put_due, status_of, take_stock,
}

with scenarios

test "a batch is sized for its cutter's breakage, in whole tiles" {
  with_server(() => {
    master = open_workshop()
    _ = add_panel(master, [("star", "green", 75)])
    (percent, tiles) = each((0, 8), (25, 10), (50, 15))
    batch = claim_batch(hire_cutter(master, "amina", percent))
    expect batch.int_at("tiles") == tiles and batch.int_at("pieces") == tiles * 10
    expect master.get("/glazes").int_at("items.0.tiles") == 100 - tiles
  })
}

test "the panel nearest to completion goes first, and its widest gap" {
  with_server(() => {
    master = open_workshop()
    _ = add_panel(master, [("star", "green", 90)])
    _ = add_panel(master, [("star", "green", 10), ("kite", "green", 30)])
    amina = hire_cutter(master, "amina", 0)
    for (shape, pieces) in [("kite", 30), ("star", 10), ("star", 90)] {
      batch = claim_batch(amina)
      expect batch.text_at("shape") == shape and batch.int_at("pieces") == pieces
    }

    expect claim_batch(amina).text_at("error") == "hands_full"
    expect claim_batch(hire_cutter(master, "badr", 0)).text_at("error") == "no_work"
  })
}

test "a panel that can't be finished waits behind one that can" {
  with_server(() => {
    master = open_workshop()
    _ = add_panel(master, [("star", "green", 10), ("star", "blue", 1)])
    _ = add_panel(master, [("kite", "green", 90)])
    amina = hire_cutter(master, "amina", 0)
    expect claim_batch(amina).text_at("shape") == "kite"
    expect claim_batch(amina).text_at("shape") == "star"
  })
}

test "two panels can't both count on a glaze batch's last pieces" {
  with_server(() => {
    master = open_workshop()
    for color in ["blue", "white"] { _ = add_glaze(master, "{color}-1", color, 100) }
    first = add_panel(master, [("star", "green", 10)])
    second = add_panel(master, [("star", "green", 10), ("kite", "blue", 10)])
    _ = add_panel(master, [("kite", "white", 90)])
    insist_on(master, "green-1", [first, second])
    _ = master.put("/glazes/green-1/tiles", `{"tiles":1}`)

    amina = hire_cutter(master, "amina", 0)
    for color in ["green", "white", "blue"] { expect claim_batch(amina).text_at("color") == color }
  })
}

test "a cutter gets only their own shapes, within their limit and the tiles on the shelf" {
  with_server(() => {
    master = open_workshop()
    id = add_panel(master, [("star", "green", 500), ("kite", "green", 100)])
    insist_on(master, "green-1", [id])
    _ = master.put("/glazes/green-1/tiles", `{"tiles":3}`)
    badr = hire(master, "badr", `{"skills":["kite"],"max_batch_pieces":25}`)
    for pieces in [20, 10] {
      batch = claim_batch(badr)
      expect batch.text_at("shape") == "kite" and batch.int_at("pieces") == pieces
    }

    expect claim_batch(badr).text_at("error") == "no_work"
    expect claim_batch(master).text_at("error") == "not_a_cutter"
  })
}

test "pieces that are being cut count toward the choice of a glaze batch" {
  with_server(() => {
    master = open_workshop()
    _ = add_glaze(master, "blue-1", "blue", 11)
    _ = add_panel(master, [("star", "blue", 90)])
    expect claim_batch(hire_cutter(master, "amina", 10)).int_at("tiles") == 10
    expect scenes.glaze_of(master, add_panel(master, [("star", "blue", 9)])) == `"blue-1"`
  })
}

test "cutters who claim at the same moment don't get the same work" {
  with_server(() => {
    master = open_workshop()
    _ = add_panel(master, [("star", "green", 10)])
    cutters = [hire_cutter(master, "amina", 0), hire_cutter(master, "badr", 0)]
    statuses = simulate(only: [], () => tasks.map_index(2, i => claim_batch(cutters[i]).status()))
    expect statuses.sorted() == [201, 409]
  })
}

// The dated panel is half cut, and needs five of green-1's last ten tiles. Brahim would need nine
// of them for the later one.
type LowShelf {
  master: TestClient,
  amina: TestClient,
  brahim: TestClient,
  dated: Text,
  later: Text,
}

fn LowShelf.new() -> LowShelf {
  master = open_workshop_of_fours(green_tiles: 15)
  dated = add_panel(master, [("star", "green", 36)], due: "2027-03-01")
  later = add_panel(master, [("kite", "green", 18)])
  amina = hire(master, "amina", `{"skills":["star"],"max_batch_pieces":20}`)
  expect cut(amina, master, good: 18).int_at("tiles") == 5
  LowShelf { brahim: hire_brahim(master), master, amina, dated, later }
}

fn hire_brahim(master: TestClient) -> TestClient {
  hire(master, "brahim", `{"skills":["kite"],"starting_breakage_percent":50}`)
}

test "a batch leaves the tiles that an earlier date needs" {
  with_server(() => {
    shop = LowShelf()
    if each(false, true) { _ = put_due(shop.master, shop.later, "2027-03-02") }
    expect claim_batch(shop.brahim).int_at("tiles") == 5
    expect claim_batch(shop.brahim).text_at("error") == "no_work"

    expect cut(shop.amina, shop.master, good: 18).int_at("tiles") == 5
    expect status_of(shop.master, shop.dated) == "offered"
  })
}

test "panels of the same date don't hold tiles back from each other" {
  with_server(() => {
    shop = LowShelf()
    _ = put_due(shop.master, shop.later, "2027-03-01")
    expect claim_batch(shop.brahim).int_at("tiles") == 9
  })
}

test "a cutter goes on to the next panel if a gap's tiles are all held back" {
  with_server(() => {
    shop = LowShelf()
    expect claim_batch(shop.brahim).int_at("tiles") == 5
    _ = add_glaze(shop.master, "green-2", "green", 100)
    _ = add_panel(shop.master, [("kite", "green", 40)])

    batch = claim_batch(shop.brahim)
    expect batch.int_at("tiles") == 20 and batch.text_at("glaze") == "green-2"
    expect shop.master.get("/glazes").int_at("items.0.tiles") == 5
  })
}

test "a cutter goes on to a panel's narrower gap, even if the earlier date is held up" {
  with_server(() => {
    master = open_workshop_of_fours()
    _ = add_glaze(master, "blue-1", "blue", 100)
    dated = add_panel(master, [("star", "green", 18), ("star", "honey", 1)], due: "2027-03-01")
    later = add_panel(master, [("kite", "green", 18), ("kite", "blue", 2)])
    insist_on(master, "green-1", [dated, later])
    (tiles, glaze) = each((4, "blue-1"), (5, "blue-1"), (6, "green-1"))
    _ = take_stock(master, "green-1", tiles)

    batch = claim_batch(hire_brahim(master))
    expect batch.int_at("tiles") == 1 and batch.text_at("glaze") == glaze
  })
}

test "cutters who claim at the same moment leave an earlier date's tiles between them" {
  with_server(() => {
    shop = LowShelf()
    cutters = [shop.amina, shop.brahim, shop.brahim]
    replies = simulate(only: [], () => tasks.map_index(3, i => claim_batch(cutters[i])))
    expect replies[0].int_at("tiles") == 5
    expect replies.filter(reply => reply.status() == 201).map(reply => reply.int_at("tiles"))
      == [5, 5]
  })
}
