import tasks
import server/scenarios { TestClient }
import ./scenes {
  add_glaze, add_panel, claim_batch, delete_due, hire, hire_cutter, insist_on,
  open_workshop_of_fours, put_due, take_stock, with_server,
}

with scenarios

// Returns the color, shape and tiles of the cutter's next batch.
fn next_work(cutter: TestClient) -> (Text, Text, Int) {
  batch = claim_batch(cutter)
  (batch.text_at("color"), batch.text_at("shape"), batch.int_at("tiles"))
}

test "a panel with a date comes before a smaller one with none, until its date is cleared" {
  with_server(() => {
    master = open_workshop_of_fours()
    _ = add_panel(master, [("star", "green", 8)])
    dated = add_panel(master, [("kite", "green", 100)], due: "2027-03-20")
    is_cleared = each(false, true)
    if is_cleared { _ = delete_due(master, dated) }

    amina = hire_cutter(master, "amina", 10)
    work: List<(Text, Text, Int)> = [("green", "kite", 28), ("green", "star", 3)]
    expect [next_work(amina), next_work(amina)] == if is_cleared { work.reversed() } else { work }
  })
}

test "the earlier date comes first, even if it's long past, and the last one comes before none" {
  with_server(() => {
    master = open_workshop_of_fours()
    _ = add_panel(master, [("star", "green", 1)])
    _ = add_panel(master, [("kite", "green", 2)], due: "2099-12-31")
    _ = add_panel(master, [("strap", "green", 3)], due: "2000-01-01")
    amina = hire(master, "amina", `{"skills":["star","kite","strap"]}`)
    for shape in ["strap", "kite", "star"] { expect claim_batch(amina).text_at("shape") == shape }
  })
}

test "a panel that's held up stays ahead of later dates, and comes after others of its own" {
  with_server(() => {
    master = open_workshop_of_fours()
    _ = add_panel(master, [("star", "green", 20), ("star", "honey", 20)], due: "2027-03-10")
    other = add_panel(master, [("kite", "green", 8)])
    is_same_date = each(false, true)
    if is_same_date { _ = put_due(master, other, "2027-03-10") }

    expect next_work(hire_cutter(master, "amina", 10))
      == if is_same_date { ("green", "kite", 3) } else { ("green", "star", 6) }
  })
}

test "a later date can't count on last pieces that an earlier one lacks, even if that's held up" {
  with_server(() => {
    master = open_workshop_of_fours()
    for color in ["blue", "white"] { _ = add_glaze(master, "{color}-1", color, 100) }
    held_up = add_panel(master, [("star", "green", 20)])
    nearly_whole = add_panel(master, [("star", "green", 4), ("kite", "blue", 4)])
    _ = add_panel(master, [("kite", "white", 90)])
    insist_on(master, "green-1", [held_up, nearly_whole])
    _ = take_stock(master, "green-1", 1)
    amina = hire_cutter(master, "amina", 0)
    expect next_work(amina) == ("green", "star", 1)

    is_earlier = each(false, true)
    if is_earlier { _ = put_due(master, held_up, "2027-03-10") }
    expect next_work(amina).0 == if is_earlier { "white" } else { "blue" }
  })
}

test "cutters who claim just as a date is given share the work, with none cut twice" {
  with_server(() => {
    master = open_workshop_of_fours()
    _ = add_panel(master, [("star", "green", 8)])
    larger = add_panel(master, [("kite", "green", 100)])
    cutters = [hire_cutter(master, "amina", 0), hire_cutter(master, "badr", 0)]
    answers = simulate(only: [], () => tasks.map_index(3, i => {
      if i == 2 {
        put_due(master, larger, "2027-03-10").text_at("due")
      } else {
        claim_batch(cutters[i]).text_at("shape")
      }
    }))

    expect answers.sorted() == ["2027-03-10", "kite", "star"]
  })
}
