import json
import time
import server/scenarios { TestClient }
import ./scenes {
  add_glaze, add_panel, cut, glaze_of, hire_cutter, log_in, open_workshop, put_shape, status_of,
  claim_batch, count, hire, hire_star_cutter, insist_on, open_small_workshop, restart, take_stock,
  open_workshop_of_fours, put_due, with_server, write_off,
}
import ./seen { SeenNeeds }

with scenarios

test "a color waits for one glaze batch that covers all of its shapes" {
  with_server(() => {
    master = log_in("master")
    for shape in ["star", "kite"] { _ = put_shape(master, shape, 10, 50) }
    _ = add_glaze(master, "white-1", "white", 100)
    _ = add_glaze(master, "green-1", "green", 10)
    _ = add_glaze(master, "green-2", "green", 10)
    id = add_panel(master, [("star", "green", 90), ("kite", "green", 90)])
    expect glaze_of(master, id) == "null"

    _ = master.put("/glazes/green-2/tiles", `{"tiles":20}`)
    expect glaze_of(master, id) == `"green-2"`
  })
}

test "the same tiles aren't promised to two panels" {
  with_server(() => {
    master = log_in("master")
    _ = put_shape(master, "star", 10, 50)
    larger = add_panel(master, [("star", "green", 90)])
    smaller = add_panel(master, [("star", "green", 45)])
    _ = add_glaze(master, "green-1", "green", 14)
    expect glaze_of(master, smaller) == `"green-1"` and glaze_of(master, larger) == "null"

    _ = add_glaze(master, "green-2", "green", 10)
    expect glaze_of(master, smaller) == `"green-1"` and glaze_of(master, larger) == `"green-2"`
  })
}

test "a panel that has just been given its glaze batch takes its place in the queue for pieces" {
  with_server(() => {
    master = open_workshop()
    canceled = add_panel(master, [("star", "green", 10)])
    _ = cut(hire_cutter(master, "amina", 0), master, good: 10)
    _ = master.put("/glazes/green-1/tiles", `{"tiles":7}`)
    larger = add_panel(master, [("star", "green", 50)])
    smaller = add_panel(master, [("star", "green", 15)])
    expect glaze_of(master, smaller) == "null"

    _ = master.post("/panels/{canceled}/cancel", "")
    expect master.get("/panels/{smaller}").int_at("missing") == 5
    expect master.get("/panels/{larger}").int_at("missing") == 50
  })
}

test "a glaze batch's last pieces go to a panel that they're enough for" {
  with_server(() => {
    master = open_workshop()
    _ = add_glaze(master, "blue-1", "blue", 100)
    finishable = add_panel(master, [("star", "green", 10), ("kite", "blue", 20)])
    stranded = add_panel(master, [("star", "green", 15)])
    insist_on(master, "green-1", [finishable, stranded])
    _ = master.put("/glazes/green-1/tiles", `{"tiles":1}`)

    amina = hire_cutter(master, "amina", 0)
    expect cut(amina, master, good: 10).text_at("glaze") == "green-1"
    expect cut(amina, master, good: 20).text_at("glaze") == "blue-1"
    expect status_of(master, finishable) == "offered"
    expect master.get("/panels/{stranded}").int_at("missing") == 15
  })
}

test "when a whole panel takes most of the last pieces, the rest go where they're still enough" {
  with_server(() => {
    master = open_workshop()
    _ = add_glaze(master, "blue-1", "blue", 100)
    canceled = add_panel(master, [("star", "green", 12)])
    _ = cut(hire_cutter(master, "amina", 0), master, good: 12)
    nearest = add_panel(master, [("star", "green", 6), ("kite", "blue", 1)])
    whole = add_panel(master, [("star", "green", 8)])
    finishable = add_panel(master, [("star", "green", 4), ("kite", "blue", 20)])
    insist_on(master, "green-1", [nearest, whole, finishable])
    _ = master.put("/glazes/green-1/tiles", `{"tiles":0}`)

    _ = master.post("/panels/{canceled}/cancel", "")
    expect status_of(master, whole) == "offered"
    expect master.get("/panels/{finishable}").int_at("missing") == 20
    expect master.get("/panels/{nearest}").int_at("missing") == 7
  })
}

// Two panels share green-1, which has ten tiles. Returns the master and their ids.
fn two_panels_on_ten_tiles() -> (TestClient, Text, Text) {
  master = open_small_workshop(green_tiles: 10)
  first = add_panel(master, [("star", "green", 16)])
  second = add_panel(master, [("star", "green", 20)])
  expect [first, second].all(id => glaze_of(master, id) == `"green-1"`)
  (master, first, second)
}

fn ruin_five_tiles(master: TestClient) {
  expect cut(hire_star_cutter(master), master, good: 4).int_at("tiles") == 5
}

// Returns each glaze batch in the tile needs, with its tiles, those needed and those short.
fn needs(master: TestClient) -> List<(Text, Int, Int, Int)> {
  json.decode<SeenNeeds>(master.get("/tile-needs").body).glazes
    .map(need => (need.glaze, need.tiles, need.tiles_needed, need.tiles_short))
}

test "a panel with nothing cut moves from a glaze batch that's short to one that can cover it" {
  with_server(() => {
    (master, first, second) = two_panels_on_ten_tiles()
    _ = add_glaze(master, "green-2", "green", 100)
    if each(false, true) { restart() }
    ruin_five_tiles(master)
    expect glaze_of(master, first) == `"green-1"` and glaze_of(master, second) == `"green-2"`
    expect master.get("/panels/{first}").int_at("kit.0.reserved") == 4
    expect needs(master) == [("green-1", 5, 4, 0), ("green-2", 100, 7, 0)]
  })
}

test "a color that's let go waits for a firing if no glaze batch can cover it" {
  with_server(() => {
    (master, _, second) = two_panels_on_ten_tiles()
    ruin_five_tiles(master)
    expect glaze_of(master, second) == "null"
    expect master.get("/tile-needs").json_at("to_fire")
      == "[\{\"color\":\"green\",\"tiles_needed\":7,\"panels\":[\"{second}\"]}]"

    _ = add_glaze(master, "green-2", "green", 7)
    expect glaze_of(master, second) == `"green-2"`
  })
}

test "a panel keeps a short glaze batch that the master chose, even one that it already had" {
  with_server(() => {
    (master, first, second) = two_panels_on_ten_tiles()
    _ = add_glaze(master, "green-2", "green", 100)
    if each(false, true) { insist_on(master, "green-2", [second]) }
    insist_on(master, "green-1", [second])
    restart()
    ruin_five_tiles(master)
    expect [first, second].all(id => glaze_of(master, id) == `"green-1"`)
    expect needs(master) == [("green-1", 5, 11, 6)]
  })
}

test "a panel keeps a short glaze batch while pieces are on the way, and after that if any came" {
  with_server(() => {
    master = open_small_workshop(green_tiles: 10)
    id = add_panel(master, [("star", "green", 16)])
    _ = add_glaze(master, "green-2", "green", 100)
    batch = claim_batch(hire(master, "amina", `{"skills":["star"],"max_batch_pieces":8}`))
    expect batch.int_at("tiles") == 2
    _ = take_stock(master, "green-1", 1)
    expect needs(master) == [("green-1", 1, 3, 2)]

    (good, unused_tiles, glaze) = each((7, 0, `"green-1"`), (0, 2, `"green-2"`))
    _ = count(master, batch.text_at("id"), good, unused_tiles)
    expect glaze_of(master, id) == glaze
  })
}

test "panels let go from the back of the queue, and only until the glaze batch isn't short" {
  with_server(() => {
    master = open_small_workshop(green_tiles: 15)
    panels = [18, 18, 17].map(stars => add_panel(master, [("star", "green", stars)]))
    _ = add_glaze(master, "green-2", "green", 100)
    _ = take_stock(master, "green-1", 10)
    expect panels.map(id => glaze_of(master, id)) == [`"green-1"`, `"green-2"`, `"green-1"`]
  })
}

test "a color that's let go takes another glaze batch's leftovers in the same change" {
  with_server(() => {
    master = open_small_workshop(green_tiles: 10)
    canceled = add_panel(master, [("star", "green", 20)])
    _ = cut(hire_star_cutter(master), master, good: 20)
    _ = add_glaze(master, "green-2", "green", 100)
    id = add_panel(master, [("star", "green", 20)])
    _ = master.post("/panels/{canceled}/cancel", "")
    expect glaze_of(master, id) == `"green-2"`

    _ = take_stock(master, "green-2", 1)
    expect glaze_of(master, id) == `"green-1"` and status_of(master, id) == "offered"
  })
}

test "naming a panel's own glaze batch is the master's choice only while the panel is open" {
  with_server(() => {
    master = open_small_workshop(green_tiles: 2)
    id = add_panel(master, [("star", "green", 7)])
    batch = cut(hire_star_cutter(master), master, good: 7).text_at("id")
    omar = hire(master, "omar", `{"is_setter":true}`)
    is_with_setter = each(false, true)
    if is_with_setter { _ = omar.post("/panels/{id}/take", "") }
    insist_on(master, "green-1", [id])
    if is_with_setter { _ = omar.post("/panels/{id}/give-back", "") }

    _ = master.put("/batches/{batch}/count", `{"good":0}`)
    expect glaze_of(master, id) == if is_with_setter { "null" } else { `"green-1"` }
  })
}

fn reserved(master: TestClient, panel_id: Str) -> Int {
  master.get("/panels/{panel_id}").int_at("kit.0.reserved")
}

test "spare pieces go to the earlier date, and complete a panel first only within a date" {
  with_server(() => {
    master = open_workshop_of_fours()
    large = add_panel(master, [("star", "green", 40)], due: "2027-03-10")
    small = add_panel(master, [("star", "green", 8)])
    batch = claim_batch(hire(master, "amina", `{"skills":["star","kite"],"max_batch_pieces":20}`))
    expect batch.int_at("tiles") == 5
    is_same_date = each(false, true)
    if is_same_date { _ = put_due(master, small, "2027-03-10") }

    _ = count(master, batch.text_at("id"), good: 18)
    shares = if is_same_date { (10, 8) } else { (18, 0) }
    expect (reserved(master, large), reserved(master, small)) == shares
    expect (status_of(master, small) == "offered") == is_same_date

    expect put_due(master, small, "2027-03-01").status() == 200
    expect (reserved(master, large), reserved(master, small)) == shares
  })
}

test "what an earlier date leaves goes first to a panel that it completes" {
  with_server(() => {
    master = open_workshop_of_fours()
    canceled = add_panel(master, [("star", "green", 20)])
    _ = cut(hire_star_cutter(master), master, good: 20)
    kites = each(0, 1)
    kit: List<(Str, Str, Int)> = [("star", "green", 10), ("kite", "green", 1)]
    earlier = add_panel(master, kit[..1 + kites], due: "2027-03-10")
    nearer = add_panel(master, [("star", "green", 3), ("kite", "green", 2)])
    whole = add_panel(master, [("star", "green", 10)])

    _ = master.post("/panels/{canceled}/cancel", "")
    expect [earlier, nearer, whole].map(id => reserved(master, id)) == [10, 0, 10]
  })
}

// Returns each firing's tiles and panels.
fn firings(master: TestClient) -> List<(Int, List<Text>)> {
  json.decode<SeenNeeds>(master.get("/tile-needs").body).to_fire
    .map(firing => (firing.tiles_needed, firing.panels))
}

// Two panels with no date take eight of green-1's ten tiles. Returns the master and their ids.
fn before_a_rush_order() -> (TestClient, Text, Text) {
  master = open_workshop_of_fours(green_tiles: 10)
  small = add_panel(master, [("star", "green", 12)])
  large = add_panel(master, [("star", "green", 16)])
  expect with_glaze(master, [small, large]) == [small, large]
  (master, small, large)
}

fn with_glaze(master: TestClient, panel_ids: [Text]) -> List<Text> {
  panel_ids.filter(id => glaze_of(master, id) == `"green-1"`)
}

fn add_rush_order(master: TestClient, stars: Int = 20) -> Text {
  add_panel(master, [("star", "green", stars)], due: "2027-03-10")
}

test "a rush order takes tiles that were promised to later work, from the back of the queue" {
  with_server(() => {
    (master, small, large) = before_a_rush_order()
    if each(false, true) {
      for id in [small, large] { _ = put_due(master, id, "2027-03-11") }
    }

    rush = add_rush_order(master)
    expect with_glaze(master, [small, large, rush]) == [small, rush]
    expect needs(master) == [("green-1", 10, 9, 0)] and firings(master) == [(5, [large])]
  })
}

test "a panel that's waiting for tiles becomes a rush order when it's given a date" {
  with_server(() => {
    (master, small, large) = before_a_rush_order()
    rush = add_panel(master, [("star", "green", 20)])
    expect firings(master) == [(6, [rush])]
    expect put_due(master, rush, "2027-03-10").text_at("kit.0.glaze") == "green-1"
    expect with_glaze(master, [small, large, rush]) == [small, rush]
  })
}

test "a rush order goes round the master's choice" {
  with_server(() => {
    (master, small, large) = before_a_rush_order()
    insist_on(master, "green-1", [large])
    rush = add_rush_order(master)
    expect with_glaze(master, [small, large, rush]) == [large, rush]
    expect firings(master) == [(4, [small])]
  })
}

test "a rush order waits for panels that are the master's choice, or have the same date" {
  with_server(() => {
    (master, small, large) = before_a_rush_order()
    if each(false, true) {
      insist_on(master, "green-1", [small, large])
    } else {
      for id in [small, large] { _ = put_due(master, id, "2027-03-10") }
    }

    rush = add_rush_order(master)
    expect with_glaze(master, [small, large, rush]) == [small, large]
    expect firings(master) == [(6, [rush])]
  })
}

test "nobody lets go for a rush order that the whole glaze batch couldn't cover" {
  with_server(() => {
    (master, small, large) = before_a_rush_order()
    rush = add_rush_order(master, stars: 40)
    expect with_glaze(master, [small, large, rush]) == [small, large]
    expect firings(master) == [(12, [rush])]
  })
}

test "a rush order waits for a panel that has pieces reserved or on the way" {
  with_server(() => {
    master = open_workshop_of_fours(green_tiles: 10)
    started = add_panel(master, [("star", "green", 28)])
    batch = claim_batch(hire(master, "amina", `{"skills":["star"],"max_batch_pieces":4}`))
    if each(false, true) { _ = count(master, batch.text_at("id"), good: 4) }
    rush = add_rush_order(master)
    expect with_glaze(master, [started, rush]) == [started]
  })
}

test "the same tiles aren't taken for two rush orders" {
  with_server(() => {
    (master, small, large) = before_a_rush_order()
    rushes = List.filled_by(2, _ => add_rush_order(master, stars: 40))
    _ = take_stock(master, "green-1", 12)
    expect with_glaze(master, [small, large] + rushes) == [rushes[0]]
    expect needs(master) == [("green-1", 12, 12, 0)]
  })
}

fn add_eight_stars(master: TestClient, due: Str? = none) -> Text {
  add_panel(master, [("star", "green", 8)], due)
}

test "a dated panel whose shelf is found empty takes later work's tiles at once" {
  with_server(() => {
    master = open_small_workshop(green_tiles: 3)
    dated = add_eight_stars(master, due: "2027-03-01")
    _ = add_glaze(master, "green-2", "green", 3)
    later = add_eight_stars(master)
    is_masters_choice = each(false, true)
    if is_masters_choice { insist_on(master, "green-2", [later]) }

    _ = take_stock(master, "green-1", 0)
    (served, waiting) = if is_masters_choice { (later, dated) } else { (dated, later) }
    expect glaze_of(master, served) == `"green-2"` and glaze_of(master, waiting) == "null"
    expect firings(master) == [(3, [waiting])]
  })
}

test "a dated panel whose pieces are all written off takes later work's tiles at once" {
  with_server(() => {
    master = open_small_workshop(green_tiles: 3)
    dated = add_eight_stars(master, due: "2027-03-01")
    _ = cut(hire_star_cutter(master), master, good: 8)
    _ = add_glaze(master, "green-2", "green", 3)
    later = add_eight_stars(master)

    expect write_off(master, dated, "star", "green", 8).text_at("kit.0.glaze") == "green-2"
    expect firings(master) == [(3, [later])]
  })
}

fn days_after_march_first(days: Int) -> Text {
  (time.Date { year: 2027, month: 3, day: 1 }.plus_days(days) else panic("that's a date")).text()
}

test "when a rush order joins a full queue, only the latest date is left without tiles" {
  set_time_limit(5m)
  with_server(() => {
    master = open_small_workshop(green_tiles: 3)
    for number in 2..=499 { _ = add_glaze(master, "green-{number}", "green", 3) }
    panels = List.filled_by(499, at => add_eight_stars(master, days_after_march_first(at + 1)))
    expect firings(master).is_empty()

    _ = add_eight_stars(master, due: "2027-03-01")
    expect firings(master) == [(3, [panels[498]])]
    expect needs(master).size == 499 and needs(master).all(need => need.2 == 3)
  })
}

test "a panel that loses its glaze batch takes tiles that nobody wants before it takes another's" {
  with_server(() => {
    master = open_small_workshop(green_tiles: 10)
    first = add_panel(master, [("star", "green", 28)], due: "2027-03-11")
    _ = add_glaze(master, "green-2", "green", 8)
    second = add_panel(master, [("star", "green", 14)], due: "2027-03-12")
    _ = add_glaze(master, "green-3", "green", 7)
    third = add_panel(master, [("star", "green", 25)], due: "2027-03-13")
    _ = add_glaze(master, "green-4", "green", 4)

    rush = add_rush_order(master, stars: 36)
    expect [rush, first, third, second].map(id => glaze_of(master, id))
      == [`"green-1"`, `"green-2"`, `"green-3"`, `"green-4"`]
  })
}
