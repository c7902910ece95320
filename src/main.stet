// A service that forecasts how many mounts a script of binds, moves, unmounts and makes would
// leave. NOTES.md lists the rules that must always hold, and README.md says what checks each one.

import cores
import settings
import system
import server/auth
import server/config
import server/http
import server/members
import server/private_rows
import server/saved_state
import server/saved_state_disk
import ./access
import ./accounts
import ./forecasts
import ./keys
import ./lineage
import ./listing
import ./state { database }
import ./submissions
import ./teams
import ./trees
import ./turns

// A saved row can only be read for its team, or by the workers. That takes these claims and those
// in src/access.stet.
claim never uses private_rows.read_as except [
  access.viewer_for,
  access.writer_for,
  access.next_waiting,
]

claim never uses access.next_waiting except [turns.add_workers]

// Mounts are only built for a waiting submission, and so under its cap (src/turns.stet).
claim never uses listing.build except [forecasts.run]
claim never uses forecasts.run except [turns.decide]

// An address may be that of an unmounted node, which has no group. Only these tell the two apart.
claim never uses lineage.Lineage.trace except [trees.Trees.group_of, listing.build]

fn add_routes(edit router: http.Router<Text>) {
  accounts.add_routes(edit router)
  keys.add_routes(edit router)
  submissions.add_routes(edit router)
  teams.add_routes(edit router)
  turns.add_workers(edit router)
  router.health("/healthz", () => true)
}

fn sign_in(request: http.SignInRequest) -> auth.SignIn<Text> {
  members.identify_caller(request, database.members())
}

// HOSTS lists the names that the server answers to, and DATA is the folder for its data.
fn main() {
  system.private_file_modes()  // so that this machine's other users can't read what it saves
  host = settings.host("HOST") else "127.0.0.1"
  port = settings.port("PORT") else 8080

  http_config = http.Config {
    max_body: 65_536,
    logged_params: ["id"],  // The log shows each write's :id, so it mustn't be a secret.
  }

  // Check the settings first, since opening the data may upgrade it, and that can't be undone.
  http_config.validate(host)
  with saved_state.Store = saved_state_disk.open(database) {
    // Up to four cores serve requests. They share what's provided above, and each has its own
    // copy of anything that's created inside this call.
    cores.each(config.core_count(port), _ => {
      http.serve(
        host,
        port,
        http_config,
        sign_in,
        http.coded_errors,
        add_routes,
        store: database.upkeep(),
      )
    })
  }
}
