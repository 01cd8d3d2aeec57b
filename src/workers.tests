import server/scenarios { anonymous }
import ./scenes
import ./scenes { id_of, log_in, put_shape, with_server }

with scenarios

test "only the master sets a worker's trades, and skills are known shapes" {
  with_server(() => {
    master = log_in("master")
    _ = put_shape(master, "star", 4, 50)
    amina = scenes.hire(master, "amina", `{"skills":["star"]}`)
    path = "/workers/{id_of(amina)}/trades"
    expect amina.put(path, `{"is_checker":true}`).status() == 403
    expect master.put(path, `{"skills":["moon"]}`).text_at("error") == "unknown_shape"
    expect amina.get("/me").json_at("trades.skills") == `["star"]`

    expect master.put(path, `{"is_checker":true}`).status() == 200
    expect amina.get("/me").json_at("trades.is_checker") == "true"
  })
}

test "a dismissed worker is shut out, and stays on the books" {
  with_server(() => {
    master = log_in("master")
    omar = scenes.hire(master, "omar", `{"is_setter":true}`)
    expect master.post("/workers/{id_of(omar)}/dismiss", "").status() == 200
    expect omar.get("/shapes").status() == 401
    form = `{"old_password":"omar password","new_password":"only omar knows"}`
    expect omar.post("/password", form).status() == 401
    expect anonymous().post("/login", `{"name":"omar","password":"omar password"}`).status() == 403
    expect master.get("/workers").json_at("items.0.is_dismissed") == "true"
  })
}

test "a worker changes their password, and the master resets one that's forgotten" {
  with_server(() => {
    master = log_in("master")
    omar = scenes.hire(master, "omar", `{"is_setter":true}`)
    id = id_of(omar)
    form = `{"old_password":"omar password","new_password":"only omar knows"}`
    expect omar.post("/password", form).status() == 200
    expect anonymous().post("/login", `{"name":"omar","password":"only omar knows"}`).status()
      == 200

    expect master.put("/workers/{id}/password", `{"password":"omar password"}`).status() == 204
    expect id_of(log_in("omar")) == id
  })
}
