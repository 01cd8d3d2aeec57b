import server/scenarios
import ./scenes {
  add_panel, claim_batch, count, cut, hire, hire_cutter, open_workshop, with_server,
}

with scenarios

test "a cutter's breakage is their own, and is kept for each shape" {
  with_server(() => {
    master = open_workshop()
    _ = add_panel(master, [("star", "green", 100), ("kite", "green", 20)])
    amina = hire_cutter(master, "amina", 0)
    expect cut(amina, master, good: 50).int_at("count.broken") == 50

    stars = claim_batch(amina)
    expect stars.int_at("expected_breakage_percent") == 25 and stars.int_at("pieces") == 70
    expect claim_batch(amina).int_at("expected_breakage_percent") == 0

    _ = count(master, stars.text_at("id"), 0, unused_tiles: 7)
    expect claim_batch(hire_cutter(master, "badr", 0)).int_at("pieces") == 50
  })
}

test "a bad batch is forgotten after ten more, but not by handing batches back" {
  with_server(() => {
    master = open_workshop()
    _ = add_panel(master, [("star", "green", 500)])
    amina = hire(
      master,
      "amina",
      `{"skills":["star"],"starting_breakage_percent":0,"max_batch_pieces":10}`,
    )
    _ = cut(amina, master, good: 0)
    for _ in 0..10 {
      _ = count(master, claim_batch(amina).text_at("id"), 0, unused_tiles: 1)
    }

    for _ in 0..10 {
      expect cut(amina, master, good: 10).int_at("expected_breakage_percent") > 0
    }

    expect claim_batch(amina).int_at("expected_breakage_percent") == 0
  })
}

test "the last ten batches go by when they were claimed" {
  with_server(() => {
    master = open_workshop()
    _ = add_panel(master, [("star", "green", 500)])
    amina = hire(
      master,
      "amina",
      `{"skills":["star"],"starting_breakage_percent":0,"max_batch_pieces":10}`,
    )
    first = claim_batch(amina).text_at("id")
    later_batches = each(9, 10)
    for _ in 0..later_batches { _ = cut(amina, master, good: 10) }

    _ = count(master, first, 0)
    expect claim_batch(amina).int_at("expected_breakage_percent")
      == if later_batches == 9 { 5 } else { 0 }
  })
}
