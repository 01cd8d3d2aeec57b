import server/scenarios { anonymous }
import ./scenes { log_in, put_shape, with_server }

with scenarios

test "the master saves a shape, and a stranger can't" {
  with_server(() => {
    expect put_shape(log_in("master"), "star", 4, 50).body
      == `{"name":"star","pieces_per_tile":4,"rate_centimes":50}`
    expect put_shape(anonymous(), "star", 4, 50).status() == 401
  })
}

test "a shape needs a plain name, some pieces per tile and a rate that isn't negative" {
  with_server(() => {
    master = log_in("master")
    expect put_shape(master, "Star", 4, 50).status() == 404
    expect put_shape(master, "star", 0, 50).status() == 400
    expect put_shape(master, "star", 4, -1).status() == 400
  })
}

test "shapes are listed a page at a time" {
  with_server(() => {
    master = log_in("master")
    for name in ["star", "kite", "square"] { _ = put_shape(master, name, 4, 50) }
    first = master.get("/shapes?limit=2")
    expect first.text_at("items.0.name") == "kite" and first.int_at("items.size") == 2
    last = master.get("/shapes?limit=2&cursor={first.text_at("next")}")
    expect last.text_at("items.0.name") == "star" and last.json_at("next") == "null"
  })
}
