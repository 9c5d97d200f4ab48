// Counts ship engineers' sea time toward their next certificate, and forecasts when they can
// advance. NOTES.md lists the rules that must always hold. Any number of copies can share the
// database.

import cores
import keys
import settings
import system
import server/config
import server/db { Db, Tx }
import server/http
import ./access { Role }
import ./database
import ./people
import ./postings
import ./progress
import ./certificates
import ./attestation
import ./period_changes
import ./periods
import ./vessels

// Only these write to the database. Of them, only the first may touch a period.
claim never uses Db.write except [
  period_changes.update,
  attestation.appoint_chief,
  attestation.relieve_chief,
  certificates.add_routes,
  people.add_routes,
  postings.add_routes,
  vessels.add_routes,
]

claim never uses db.unchecked except [period_changes.key_of]

fn add_routes(edit router: http.Router<Text>) {
  people.add_routes(edit router)
  vessels.add_routes(edit router)
  periods.add_routes(edit router)
  attestation.add_routes(edit router)
  certificates.add_routes(edit router)
  progress.add_routes(edit router)
  postings.add_routes(edit router)
  router.health("/healthz", () => true)
}

// HOSTS lists the names that the server answers to, and DATABASE_URL names the database.
fn main() {
  system.private_file_modes()  // so that this machine's other users can't read what it saves
  host = settings.host("HOST") else "127.0.0.1"
  port = settings.port("PORT") else 8080
  admin_token = Keys.get("ADMIN_TOKEN") else fail config.invalid("ADMIN_TOKEN", "it isn't set")
  if not keys.has_min_size(admin_token, 16) {
    fail config.invalid("ADMIN_TOKEN", "it's under 16 bytes, so it could be guessed")
  }

  http_config = http.Config { max_body: 65_536, staff_role: Int(Role.office) }

  // Check the settings first, since a migration can't be undone.
  http_config.validate(host)

  // Transactions behave as if they ran one at a time, across all copies of the server. So what a
  // handler has checked is still true when it commits.
  var opened = db.open_from_settings(db.all_serializable())
  opened.migrate<database.Migrations>()

  // Up to four cores serve requests. They share what's created above, and the database's
  // connections. Each has its own copy of anything that's created inside this call.
  cores.each(config.core_count(port), _ => {
    with Db = opened {
      http.serve(
        host,
        port,
        http_config,
        request => access.sign_in(request, admin_token),
        http.json_errors,
        add_routes,
      )
    }
  })
}
