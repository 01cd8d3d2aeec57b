import server/scenarios { TestClient }
import ./scenes {
  add_panel, claim_batch, count, hire, hire_cutter, id_of, log_in, open_workshop_of_fours, put_due,
  with_server,
}
import ./seen { SeenSchedule }

with scenarios

// Returns each panel's id, the day that it's ready or else "never", and whether it's late.
fn forecast(master: TestClient, from: Str = "2027-03-01") -> List<(Text, Text, Bool)> {
  json.decode<SeenSchedule>(master.get("/schedule?from={from}").body).panels
    .map(panel => (panel.id, panel.ready_on else "never", panel.late))
}

fn hire_at_pace(master: TestClient, name: Str, skills: [Str], pace: Int) -> TestClient {
  hire(master, name, json.object().put("skills", skills).put("good_pieces_per_day", pace).finish())
}

test "the schedule lists the queue in order, and counts on tiles for a panel that's held up" {
  with_server(() => {
    master = open_workshop_of_fours()
    _ = hire_cutter(master, "amina", 10)
    held_up = add_panel(master, [("star", "green", 20), ("star", "honey", 20)], due: "2027-03-10")
    other = add_panel(master, [("kite", "green", 8)])
    reply = master.get("/schedule?from=2027-03-01")
    expect reply.body.replace(held_up, "A").replace(other, "B")
      == `{"from":"2027-03-01","panels":[`
        + `{"id":"A","title":"Panel","due":"2027-03-10","missing":40,"held_up":true,`
        + `"ready_on":"2027-03-01","late":false},`
        + `{"id":"B","title":"Panel","due":null,"missing":8,"held_up":false,`
        + `"ready_on":"2027-03-01","late":false}]}`

    _ = put_due(master, other, "2027-03-10")
    expect forecast(master).map(row => row.0) == [other, held_up]
  })
}

test "each cutter works at their own pace on their own shapes, until they're dismissed" {
  with_server(() => {
    master = open_workshop_of_fours()
    _ = hire_at_pace(master, "amina", ["star"], 30)
    brahim = hire_at_pace(master, "brahim", ["star", "kite"], 20)
    mixed = add_panel(master, [("star", "green", 50), ("kite", "green", 45)], due: "2027-03-02")
    stars = add_panel(master, [("star", "green", 60)], due: "2027-03-04")
    straps = add_panel(master, [("strap", "green", 10)])
    expect forecast(master)
      == [(mixed, "2027-03-03", true), (stars, "2027-03-04", false), (straps, "never", false)]

    _ = master.post("/workers/{id_of(brahim)}/dismiss", "")
    expect forecast(master)
      == [(mixed, "never", true), (stars, "2027-03-04", false), (straps, "never", false)]
  })
}

test "cutters take turns in the order they were hired, and a tie goes to the first in the kit" {
  with_server(() => {
    master = open_workshop_of_fours()
    (is_versatile_first, are_stars_first) = (each(false, true), each(false, true))
    if is_versatile_first { _ = hire_at_pace(master, "zahra", ["star", "kite"], 10) }
    _ = hire_at_pace(master, "karim", ["star"], 10)
    if not is_versatile_first { _ = hire_at_pace(master, "amina", ["star", "kite"], 10) }
    kit: List<(Str, Str, Int)> = [("star", "green", 10), ("kite", "green", 10)]
    id = add_panel(master, if are_stars_first { kit } else { kit.reversed() })

    // Karim has nothing to do if the stars are gone before his turn.
    ready_on = if is_versatile_first and are_stars_first { "2027-03-02" } else { "2027-03-01" }
    expect forecast(master) == [(id, ready_on, false)]
  })
}

test "the schedule looks 365 days ahead" {
  with_server(() => {
    master = open_workshop_of_fours(green_tiles: 10)
    _ = hire_at_pace(master, "amina", ["star", "kite"], 1)
    (stars, ready_on, is_late) = each((365, "2027-12-31", false), (366, "never", true))
    id = add_panel(master, [("star", "green", stars)], due: "2028-06-01")
    expect forecast(master, from: "2027-01-01") == [(id, ready_on, is_late)]
    expect master.get("/schedule?from=2027-01-01").json_at("panels.0.held_up") == "true"
  })
}

test "a panel can be ready after the last day that can be given as a date" {
  with_server(() => {
    master = open_workshop_of_fours()
    _ = hire_at_pace(master, "amina", ["star"], 1)
    id = add_panel(master, [("star", "green", 2)], due: "2099-12-31")
    expect forecast(master, from: "2099-12-31") == [(id, "2100-01-01", true)]
  })
}

test "pieces bring a panel nearer once they're counted, and a cutter's pace doesn't limit a batch" {
  with_server(() => {
    master = open_workshop_of_fours()
    amina = hire_at_pace(master, "amina", ["star"], 1)
    id = add_panel(master, [("star", "green", 10)])
    batch = claim_batch(amina)
    expect batch.int_at("tiles") == 3 and forecast(master) == [(id, "2027-03-10", false)]

    _ = count(master, batch.text_at("id"), good: 8)
    expect forecast(master) == [(id, "2027-03-02", false)]
  })
}

test "only the master gets the schedule, which starts today unless it's given a real day" {
  with_server(() => {
    master = open_workshop_of_fours()
    expect hire_cutter(master, "amina", 10).get("/schedule").status() == 403
    for from in ["2027-13-01", "2027-02-29", "1999-12-31", "2100-01-01", "today", ""] {
      expect master.get("/schedule?from={from}").status() == 400
    }

    expect master.get("/schedule").body == `{"from":"2027-03-01","panels":[]}`
    scenarios.wait(15h)
    expect log_in("master").get("/schedule").text_at("from") == "2027-03-02"
  })
}

test "a cutter's pace is from 0 to 100,000, and is 200 if it's left out" {
  with_server(() => {
    master = open_workshop_of_fours()
    amina = hire_cutter(master, "amina", 10)
    expect amina.get("/me").int_at("trades.good_pieces_per_day") == 200
    for (pace, status) in [(-1, 400), (100_001, 400), (100_000, 200), (0, 200)] {
      trades = json.object().put("skills", ["star"]).put("good_pieces_per_day", pace).finish()
      expect master.put("/workers/{id_of(amina)}/trades", trades).status() == status
    }

    id = add_panel(master, [("star", "green", 1)])
    expect forecast(master) == [(id, "never", false)]
  })
}
