// A court service that replaces a lawyer across selected cases. Any number of copies can share the
// database. NOTES.md lists the rules that must always hold, and README.md says what keeps each.

import cores
import keys
import settings
import system
import server/config
import server/db { Db, Tx }
import server/http
import ./access { Role }
import ./accounts
import ./appearances
import ./caseloads
import ./cases
import ./database
import ./hearings
import ./notices
import ./substitutions

fn add_routes(edit router: http.Router<Text>) {
  // Only clerks may use a route that writes, apart from a recipient who acknowledges a notice.
  claim before http.Router.adds(_, route, _) {
    route.entry is :staff or not route.writes or route.text == "POST /notices/:id/delivery"
  }

  accounts.add_routes(edit router)

  // Changing the largest rosters takes about 200 ms between one read and the next.
  router.with(http.Options { cpu: 2s }, group => {
    cases.add_routes(edit group)
    substitutions.add_routes(edit group)
  })

  notices.add_routes(edit router)
  hearings.add_routes(edit router)
  appearances.add_routes(edit router)
  caseloads.add_routes(edit router)
  router.health("/healthz", () => true)
}

// HOSTS lists the names that the server answers to, and DATABASE_URL names the database.
fn main() {
  system.private_file_modes()  // so that this machine's other users can't read what it saves
  host = settings.host("HOST") else "127.0.0.1"
  port = settings.port("PORT") else 8080
  admin_token = Keys.get("ADMIN_TOKEN") else fail config.invalid("ADMIN_TOKEN", "it isn't set")
  if not keys.has_min_size(admin_token, 16) {
    fail config.invalid("ADMIN_TOKEN", "it's under 16 bytes, so it could be guessed")
  }

  // The longest notice is 126 KB if JSON escapes all of its characters.
  http_config = http.Config { max_body: 256 << 10, staff_role: Int(Role.clerk) }

  // Check the settings first, since a migration can't be undone.
  http_config.validate(host)

  // A handler locks its cases before it reads them (`access.Locked`), so what it has checked is
  // still true when it commits. If it were serializable, a long substitution would keep losing to
  // writes in other cases, since they all take turns at the rule `invitations_follow_roster`.
  var opened = db.open_from_settings(db.all_read_committed())
  opened.migrate<database.Migrations>()

  // Up to four cores serve requests. They share what's created above, and the database's
  // connections.
  cores.each(config.core_count(port), _ => {
    with Db = opened {
      http.serve(
        host,
        port,
        http_config,
        request => access.sign_in(request, admin_token),
        http.json_errors,
        add_routes,
      )
    }
  })
}
