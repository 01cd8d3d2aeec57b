// A master comes from the settings, and can be dismissed by one who came later.
//
// Each new master's role is above all the others, and server/members only lets staff disable
// someone of a lower role. So nobody can dismiss the latest, who can always sign in.
import error
import server/http { Request, Response, Staff }
import server/members
import server/verbs { Verbs }
import ./access { master_role }
import ./state { database }

pub fn add_routes(edit router: http.Router<Text>) {
  router.write("POST /masters/:name/dismiss", dismiss)
}

// This does nothing if the name has been used before, even by a master who's been dismissed.
pub fn add_from_settings() {
  highest = database.members().list().items.map(member => member.role).max() else 0
  role = max(highest + 1, master_role)
  members.add_admin_from_env("MASTER_NAME", "MASTER_PASSWORD", database, role)
}

fn dismiss(master: Staff<Text>, request: Request, name: Str) -> Response {
  database.write(request, master, (_, tx) => {
    member = error.found(tx.members.by_name(name))
    if member.role < master_role { fail error.not_found() }
    members.disable(edit tx, member.id, members.as_staff(master), database)
    http.empty(204)
  })
}
