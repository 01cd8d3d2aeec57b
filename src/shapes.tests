import server/scenarios { anonymous }
import ./scenes { log_in, put_shape, with_server }

with scenarios

test "the master saves a shape, and a stranger can't" {
  with_server(() => {
    expect put_shape(log_in("master"), "star", 4, 50).body
      == `{"name":"star","pieces_per_tile":4,"rate_centimes":50}`
    expect put_shape(anonymous(), "star", 4, 50).status() == 401
  })
}

test "a shape needs a plain name, some pieces per tile and a rate that isn't negative" {
  with_server(() => {
    master = log_in("master")
    expect put_shape(master, "Star", 4, 50).status() == 404
    expect put_shape(master, "star", 0, 50).status() == 400
    expect put_shape(master, "star", 4, -1).status() == 400
  })
}
