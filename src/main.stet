// A piecework queue for one zellige workshop. NOTES.md lists what must always hold, and
// `State.rules` in state.stet holds every change to it.

import cores
import settings
import system
import server/auth
import server/config
import server/http
import server/members
import server/saved_state
import ./access { master_role }
import ./accounts
import ./batches
import ./glazes
import ./masters
import ./motifs
import ./panels
import ./pay
import ./schedule
import ./shapes
import ./state { database }
import ./tile_needs
import ./workers
import ./write_offs

fn add_routes(edit router: http.Router<Text>) {
  accounts.add_routes(edit router)
  masters.add_routes(edit router)
  workers.add_routes(edit router)
  pay.add_routes(edit router)
  router.health("/healthz", () => true)

  // These plan the whole queue, which can take half a second when it's full, or add up a design
  // that has thousands of parts.
  router.with(http.Options { cpu: 2s }, group => {
    shapes.add_routes(edit group)
    motifs.add_routes(edit group)
    glazes.add_routes(edit group)
    panels.add_routes(edit group)
    batches.add_routes(edit group)
    write_offs.add_routes(edit group)
    tile_needs.add_routes(edit group)
    schedule.add_routes(edit group)
  })
}

fn sign_in(request: http.SignInRequest) -> auth.SignIn<Text> {
  members.identify_caller(request, database.members())
}

pub fn main() {
  system.private_file_modes()  // so that this machine's other users can't read what it saves
  host = settings.host("HOST") else "127.0.0.1"
  port = settings.port("PORT") else 8080
  http_config = http.Config {
    max_body: 65_536,
    staff_role: master_role,
    logged_params: ["id", "name"],
  }

  // Check the settings first, since opening the data may upgrade it, and that can't be undone.
  http_config.validate(host)
  with saved_state.Store = database.open() {
    masters.add_from_settings()
    cores.each(config.core_count(port), _ => {
      http.serve(
        host,
        port,
        http_config,
        sign_in,
        http.coded_errors,
        add_routes,
        store: database.upkeep(),
      )
    })
  }
}
