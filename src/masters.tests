import json
import tasks
import server/saved_state
import server/scenarios { anonymous, Reply, TestClient }
import ./main as server
import ./scenes {
  add_master, add_panel, cut, hire_star_cutter, start_with, log_in, open_small_workshop,
  with_server,
}

with scenarios

fn try_login(name: Str) -> Reply {
  anonymous()
    .post("/login", json.object().put("name", name).put("password", "{name} password").finish())
}

fn try_dismissing(caller: TestClient, name: Str) -> Int {
  caller.post("/masters/{name.percent_encode()}/dismiss", "").status()
}

test "a later master shuts an earlier one out for good" {
  with_server(() => {
    driss = add_master("driss")
    amina = scenes.hire(driss, "amina", `{"is_checker":true}`)
    salma = add_master("salma")
    expect try_dismissing(driss, "salma") == 403 and try_dismissing(salma, "salma") == 403
    for name in ["amina", "nobody"] { expect try_dismissing(salma, name) == 404 }
    for name in ["driss", "amina", "nobody"] { expect try_dismissing(amina, name) == 403 }
    expect driss.get("/pay").status() == 200

    for _ in 0..2 { expect try_dismissing(salma, "driss") == 204 }
    expect driss.get("/pay").status() == 401 and try_login("driss").status() == 403

    for name in ["driss", "Driss"] {
      start_with(name)
      expect driss.get("/pay").status() == 401 and try_login("driss").status() == 403
    }

    expect try_login("Driss").status() == 401
    expect log_in("salma").get("/pay").status() == 200 and amina.get("/me").status() == 200
  })
}

test "what a dismissed master entered and counted stays" {
  with_server(() => {
    master = open_small_workshop(green_tiles: 40)
    _ = add_panel(master, [("star", "green", 24)])
    batch = cut(hire_star_cutter(master), master, good: 18).text_at("id")
    paths = ["/panels", "/glazes", "/workers", "/pay", "/batches/{batch}"]
    before = paths.map(path => master.get(path).body)

    salma = add_master("salma")
    expect try_dismissing(salma, "master") == 204
    expect paths.map(path => salma.get(path).body) == before
  })
}

test "a master is found by any name that they can have" {
  with_server(() => {
    name = each("Moulay Driss", "سلمى", "50%?")
    _ = add_master(name)
    expect try_dismissing(add_master("salma"), name) == 204 and try_login(name).status() == 403
  })
}

test "the routes for workers can't shut out a master" {
  with_server(() => {
    _ = add_master("salma")
    id = try_login(each("master", "salma")).text_at("id")
    caller = log_in(each("master", "salma"))
    expect caller.post("/workers/{id}/dismiss", "").status() == 404
    expect caller.put("/workers/{id}/password", `{"password":"a new password"}`).status() == 404
  })
}

test "when masters all dismiss each other at the same moment, the latest stays" {
  with_server(() => {
    names = ["master", "driss", "salma"]
    masters = names.map(name => add_master(name))
    _ = simulate(only: [], () => {
      tasks.map_index(9, i => try_dismissing(masters[i / 3], names[i % 3]))
    })

    expect names.map(name => try_login(name).status()) == [403, 403, 200]
  })
}

test "a master who's dismissed just as they dismiss another does so first or not at all" {
  with_server(() => {
    (driss, salma) = (add_master("driss"), add_master("salma"))
    statuses = simulate(only: [], () => tasks.map_index(2, i => {
      if i == 0 { try_dismissing(salma, "driss") } else { try_dismissing(driss, "master") }
    }))

    expect statuses[0] == 204 and driss.get("/pay").status() == 401
    expect (try_login("master").status() == 403) == (statuses[1] == 204)
    expect salma.get("/pay").status() == 200
  })
}

type Person = master | driss | salma | yusuf
type Event = start(Person) | dismissal(by: Person, of: Person)
type Events = List<Event> where it.size <= 12

test "whoever is started or dismissed, some master can sign in" (events: Events) {
  with_server(() => {
    var added: List<Person> = [:master], clients: List<TestClient> = [log_in("master")]
    var dismissed = Set<Person>()
    for event in events {
      match event {
        :start(person) => {
          start_with(person.name)
          if added.has(person) { continue }
          added.push(person)
          clients.push(log_in(person.name))
        }
        :dismissal(by, of) => {
          rank = added.find(by) else continue
          expected = match added.find(of) {
            _ if dismissed.has(by) => 401
            none => 404
            some(other) => if other < rank { 204 } else { 403 }
          }

          expect try_dismissing(clients[rank], of.name) == expected
          if expected == 204 { dismissed.add(of) }
        }
      }
    }

    signed_in = added.filter(person => try_login(person.name).status() == 200)
    expect signed_in == added.filter(person => not dismissed.has(person))
    expect not signed_in.is_empty()
  })
}

// Adds the master as releases did before masters could be dismissed, and then runs the server.
fn main() -> u8 {
  with saved_state.Store = database.open() {
    members.add_admin_from_env("OLD_NAME", "OLD_PASSWORD", database, role: 1)
  }

  server.main()
}

test "masters from an earlier release are equals, whom only a later one can dismiss" {
  scenarios.run(main, autostart: false, () => {
    for name in ["driss", "yusuf"] {
      scenarios.start(["OLD_NAME={name}", "OLD_PASSWORD={name} password"])
    }

    (driss, yusuf) = (log_in("driss"), add_master("yusuf"))
    expect try_dismissing(driss, "yusuf") == 403 and try_dismissing(yusuf, "driss") == 403
    salma = add_master("salma")
    expect try_dismissing(yusuf, "salma") == 403
    expect try_dismissing(salma, "driss") == 204 and try_dismissing(salma, "yusuf") == 204
  })
}
