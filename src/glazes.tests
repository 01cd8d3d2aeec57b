import server/scenarios
import ./scenes { add_glaze, log_in, with_server }

with scenarios

test "a glaze batch is entered once, and its tiles can be counted again" {
  with_server(() => {
    master = log_in("master")
    expect add_glaze(master, "green-1", "green", 40).status() == 201
    expect add_glaze(master, "green-1", "white", 40).text_at("error") == "taken"
    expect master.put("/glazes/green-1/tiles", `{"tiles":38}`).status() == 200
    expect master.put("/glazes/green-1/tiles", `{"tiles":-1}`).status() == 400
    expect master.put("/glazes/green-2/tiles", `{"tiles":1}`).status() == 404
    expect master.get("/glazes").json_at("items")
      == `[{"name":"green-1","color":"green","tiles":38}]`
  })
}
