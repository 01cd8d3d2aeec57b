import server/scenarios
import ./scenes {
  add_panel, claim_batch, cut, hire, hire_cutter, id_of, open_workshop, with_server,
}

with scenarios

test "a checker sees what's to be counted, and a cutter only their own batches" {
  with_server(() => {
    master = open_workshop()
    _ = add_panel(master, [("star", "green", 500)])
    (amina, badr) = (hire_cutter(master, "amina", 0), hire_cutter(master, "badr", 0))
    laila = hire(master, "laila", `{"is_checker":true}`)
    _ = cut(amina, laila, good: 190)
    id = claim_batch(amina).text_at("id")

    uncounted = laila.get("/batches/uncounted")
    expect uncounted.int_at("items.size") == 1 and uncounted.text_at("items.0.id") == id
    expect badr.get("/batches/uncounted").status() == 403

    path = "/workers/{id_of(amina)}/batches"
    for reader in [amina, master] { expect reader.get(path).int_at("items.1.count.good") == 190 }
    for reader in [badr, laila] { expect reader.get(path).status() == 403 }
    for reader in [amina, laila, master] { expect reader.get("/batches/{id}").status() == 200 }
    expect badr.get("/batches/{id}").status() == 404
  })
}
