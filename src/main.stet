// A specimen catalog whose ages are worked out from time scales that keep being revised. NOTES.md
// lists what must always hold.

import cores
import settings
import system
import server/auth
import server/config
import server/http
import server/members
import server/saved_state
import server/saved_state_disk
import ./access { Role }
import ./accounts
import ./scales
import ./search
import ./specimens
import ./statements
import ./state { database }

fn add_routes(edit router: http.Router<Text>) {
  accounts.add_routes(edit router)
  router.health("/healthz", () => true)

  // Any of these may have to work out the ages of a whole catalog, and reply with a chain through
  // all of it. These limits leave a margin over the worst that the quotas allow, which
  // slow/full_catalog.sh tries.
  router.with(http.Options { cpu: 10s, memory: 2 << 30 }, group => {
    scales.add_routes(edit group)
    search.add_routes(edit group)
    specimens.add_routes(edit group)
    statements.add_routes(edit group)
  })
}

fn sign_in(request: http.SignInRequest) -> auth.SignIn<Text> {
  members.identify_caller(request, database.members())
}

pub fn main() {
  system.private_file_modes()  // so that this machine's other users can't read what it saves
  host = settings.host("HOST") else "127.0.0.1"
  port = settings.port("PORT") else 8080
  http_config = http.Config { max_body: 65_536, staff_role: Role.admin.rank }

  // Check the settings first, since opening the data may upgrade it, and that can't be undone.
  http_config.validate(host)
  with saved_state.Store = saved_state_disk.open(database) {
    members.add_admin_from_env("ADMIN_NAME", "ADMIN_PASSWORD", database, role: Role.admin.rank)
    cores.each(config.core_count(port), _ => {
      http.serve(
        host,
        port,
        http_config,
        sign_in,
        http.coded_errors,
        add_routes,
        store: database.upkeep(),
      )
    })
  }
}
