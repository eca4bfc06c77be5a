// A service that checks signal traces against a team's reset rules. NOTES.md lists what must always
// hold, and README.md says what makes sure of each.

import cores
import settings
import system
import server/attachments
import server/auth
import server/config
import server/http
import server/members
import server/private_rows
import server/saved_state
import server/saved_state_disk
import ./access
import ./accounts
import ./checks
import ./invitations
import ./keys
import ./rule_set_routes
import ./state { database, max_bytes_per_team }
import ./teams
import ./traces
import ./upload_page

// A team's rows can be read only for someone who is in it, for one of its keys, or to check one of
// its traces. That takes this claim and those in access.stet.
claim never uses private_rows.read_as except [
  access.admit,
  access.admit_person_or_script,
  access.inputs_of,
]

fn add_routes(edit router: http.Router<Text>) {
  accounts.add_routes(edit router)
  teams.add_routes(edit router)
  invitations.add_routes(edit router)
  keys.add_routes(edit router)
  rule_set_routes.add_routes(edit router)
  traces.add_routes(edit router)
  upload_page.add_routes(edit router)
  checks.add_workers(edit router)
  router.health("/healthz", () => true)
}

fn sign_in(request: http.SignInRequest) -> auth.SignIn<Text> {
  members.identify_caller(request, database.members())
}

// HOSTS lists the names that the server answers to, and DATA is the folder for its data.
fn main() {
  system.private_file_modes()  // so that this machine's other users can't read what it saves
  host = settings.host("HOST") else "127.0.0.1"
  port = settings.port("PORT") else 8080
  http_config = http.Config { max_body: 65_536 }

  // Check the settings first, since opening the data may upgrade it, and that can't be undone.
  http_config.validate(host)
  files = attachments.Options { max_bytes_per_owner: max_bytes_per_team }
  with saved_state.Store = saved_state_disk.open(database, saved_state.Options { files }) {
    cores.each(config.core_count(port), _ => {
      http.serve(
        host,
        port,
        http_config,
        sign_in,
        http.coded_errors,
        add_routes,
        store: database.upkeep(),
      )
    })
  }
}
