import server/scenarios
import ./scenes {
  add_glaze, add_panel, claim_batch, count, hire_cutter, open_workshop, with_server,
}

with scenarios

test "firing what the report asks for is just enough" {
  with_server(() => {
    master = open_workshop()
    _ = add_panel(master, [("star", "blue", 85), ("kite", "blue", 1)])
    _ = add_panel(master, [("star", "blue", 5)])
    needs = master.get("/tile-needs")
    expect needs.text_at("to_fire.0.color") == "blue" and needs.int_at("to_fire.0.panels.size") == 2
    expect needs.int_at("to_fire.0.tiles_needed") == 11

    (tiles, firings) = each((10, 1), (11, 0))
    _ = add_glaze(master, "blue-1", "blue", tiles)
    expect master.get("/tile-needs").int_at("to_fire.size") == firings
  })
}

test "needs leave out what's being cut, and show a glaze batch that breakage has left short" {
  with_server(() => {
    master = open_workshop()
    _ = add_glaze(master, "blue-1", "blue", 12)
    panel = add_panel(master, [("star", "blue", 90)])
    expect master.get("/tile-needs").int_at("glazes.0.tiles_needed") == 10

    id = claim_batch(hire_cutter(master, "amina", 10)).text_at("id")
    expect master.get("/tile-needs").int_at("glazes.0.tiles_needed") == 0

    // The workshop's breakage becomes 30%, so the 40 missing stars will take 6 tiles.
    _ = count(master, id, 50)
    needs = master.get("/tile-needs")
    expect needs.int_at("glazes.0.tiles") == 2 and needs.int_at("glazes.0.tiles_short") == 4
    expect needs.int_at("glazes.size") == 1 and needs.text_at("glazes.0.panels.0") == panel
  })
}
