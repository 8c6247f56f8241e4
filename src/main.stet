// A service that says who may write each train's announcement at each station, as disruptions come
// and go. NOTES.md lists the rules that must always hold, and README.md says what checks them.

import cores
import settings
import system
import server/auth
import server/config
import server/http
import server/members
import server/saved_state
import server/saved_state_disk
import ./access { Role }
import ./accounts
import ./announcement_routes
import ./incident_routes
import ./lapses
import ./network_routes
import ./state { database }
import ./timetable_routes

fn add_routes(edit router: http.Router<Text>) {
  accounts.add_routes(edit router)

  // A change to the plan goes through every train and announcement. That can take a second at the
  // limits, and a slow machine mustn't make an incident impossible to open or clear.
  router.with(http.Options { cpu: 10s }, group => {
    network_routes.add_routes(edit group)
    timetable_routes.add_routes(edit group)
    incident_routes.add_routes(edit group)
  })

  announcement_routes.add_routes(edit router)
  lapses.add_routes(edit router)
  router.health("/healthz", () => true)
}

fn sign_in(request: http.SignInRequest) -> auth.SignIn<Text> {
  members.identify_caller(request, database.members())
}

pub fn main() {
  system.private_file_modes()  // so that this machine's other users can't read what it saves
  host = settings.host("HOST") else "127.0.0.1"
  port = settings.port("PORT") else 8080
  http_config = http.Config { max_body: 65_536, staff_role: Int(Role.admin) }

  // Check the settings first, since opening the data may upgrade it, and that can't be undone.
  http_config.validate(host)
  with saved_state.Store = saved_state_disk.open(database) {
    rank = access.next_admin_rank(database.members().list().items)
    members.add_admin_from_env("ADMIN_NAME", "ADMIN_PASSWORD", database, role: rank)
    cores.each(config.core_count(port), _ => {
      http.serve(
        host,
        port,
        http_config,
        sign_in,
        http.coded_errors,
        add_routes,
        store: database.upkeep(),
      )
    })
  }
}
