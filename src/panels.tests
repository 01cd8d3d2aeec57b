import server/scenarios { kill, start }
import ./scenes { add_panel, log_in, put_shape, with_server }

with scenarios

test "a panel is expanded into its kit, and outlasts a crash" {
  with_server(() => {
    master = log_in("master")
    _ = put_shape(master, "star", 4, 50)
    motif = `{"name":"row","design":{"pieces":[{"shape":"star","color":"green","count":8}]}}`
    _ = master.post("/motifs", motif)
    form = `{"title":"Fountain","design":{"motifs":[{"motif":"row","count":3}]}}`
    id = master.post("/panels", form).text_at("id")

    kill()
    start([])
    expect master.get("/panels/{id}").json_at("kit")
      == `[{"shape":"star","color":"green","glaze":null,"needed":24,"reserved":0}]`
    expect master.get("/panels/{id}/design").int_at("motifs.0.count") == 3
  })
}

test "a new panel isn't offered" {
  with_server(() => {
    master = log_in("master")
    _ = put_shape(master, "star", 4, 50)
    id = add_panel(master, [("star", "green", 1)])
    expect master.get("/panels?status=offered").int_at("items.size") == 0
    expect master.get("/panels?status=cutting").text_at("items.0.id") == id
    expect master.get("/panels").int_at("items.0.missing") == 1
  })
}
