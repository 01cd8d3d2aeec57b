import server/scenarios { Reply, TestClient }
import ./scenes { log_in, put_shape, with_server }

with scenarios

fn add(master: TestClient, name: Str, design: Str) -> Reply {
  master.post("/motifs", "\{\"name\":\"{name}\",\"design\":{design}}")
}

const green_star = `{"pieces":[{"shape":"star","color":"green","count":1000}]}`

test "a nested motif is expanded into counts by shape and color" {
  with_server(() => {
    master = log_in("master")
    _ = put_shape(master, "star", 4, 50)
    _ = add(master, "field", green_star)
    design = `{"pieces":[{"shape":"star","color":"white","count":2},`
      + `{"shape":"star","color":"green","count":1}],"motifs":[{"motif":"field","count":3}]}`
    expect add(master, "wall", design).status() == 201
    expect master.get("/motifs/wall").json_at("kit")
      == `[{"shape":"star","color":"white","count":2},{"shape":"star","color":"green","count":3001}]`
  })
}

test "a motif can't be empty, too large, made of unknown things or itself, or replaced" {
  with_server(() => {
    master = log_in("master")
    expect add(master, "field", green_star).text_at("error") == "unknown_shape"
    _ = put_shape(master, "star", 4, 50)
    expect add(master, "field", green_star).status() == 201
    expect add(master, "field", green_star).text_at("error") == "taken"
    expect add(master, "blank", "\{}").text_at("error") == "empty_design"

    looped = add(master, "loop", `{"motifs":[{"motif":"loop","count":1}]}`)
    expect looped.text_at("error") == "unknown_motif"
    huge = add(master, "huge", `{"motifs":[{"motif":"field","count":1000000}]}`)
    expect huge.text_at("error") == "too_many_pieces"
    expect master.get("/motifs").int_at("items.size") == 1
  })
}
