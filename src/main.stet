// A service for first part inspection reports. Any number of copies can share the database.
// NOTES.md lists the rules that must always hold, and README.md says how much of them is proved.

import cores
import keys
import settings
import system
import server/config
import server/db { Db, Tx }
import server/http
import ./access
import ./accounts
import ./database
import ./dispositions
import ./signatures
import ./reports
import ./submissions
import ./revisions
import ./parts
import ./plan_rows

// A route that's added later can't get round the claims on these.
claim never uses plan_rows.save except [revisions.add_revision]
claim never uses access.LockedPart.row except [plan_rows.save]
claim never uses access.LockedPart.revisions except [plan_rows.save]
claim never uses access.LockedPart.operations except [plan_rows.save]
claim never uses access.LockedPart.requirements except [plan_rows.save]
claim never uses submissions.save except [submissions.submit]
claim never uses access.LockedPart.submissions except [submissions.save]
claim never uses access.LockedPart.results except [submissions.save]
claim never uses dispositions.save except [dispositions.add_disposition]
claim never uses access.LockedPart.dispositions except [dispositions.save]
claim never uses signatures.save except [signatures.sign]
claim never uses access.LockedPart.signatures except [signatures.save]
claim never uses access.LockedPart.signed_names except [signatures.save]

fn add_routes(edit router: http.Router<access.Login>) {
  accounts.add_routes(edit router)
  parts.add_routes(edit router)
  revisions.add_routes(edit router)
  submissions.add_routes(edit router)
  dispositions.add_routes(edit router)
  reports.add_routes(edit router)
  signatures.add_routes(edit router)
  router.health("/healthz", () => true)
}

// HOSTS lists the names that the server answers to, and DATABASE_URL names the database.
pub fn main() {
  system.private_file_modes()  // so that this machine's other users can't read what it saves
  host = settings.host("HOST") else "127.0.0.1"
  port = settings.port("PORT") else 8080
  admin_token = Keys.get("ADMIN_TOKEN") else fail config.invalid("ADMIN_TOKEN", "it isn't set")
  if not keys.has_min_size(admin_token, 16) {
    fail config.invalid("ADMIN_TOKEN", "it's under 16 bytes, so it could be guessed")
  }

  http_config = http.Config { max_body: 65_536, staff_role: access.admin_rank }

  // Check the settings first, since a migration can't be undone.
  http_config.validate(host)

  // Each write to a part's records locks the part first (see access.LockedPart), so what a handler
  // has checked is still true when it commits. Large writes to different parts don't conflict, as
  // they could if they were serializable.
  var opened = db.open_from_settings(db.all_read_committed())
  opened.migrate<database.Migrations>()

  // Up to four cores serve requests. They share what's created above, and the database's
  // connections. Each has its own copy of anything that's created inside this call.
  cores.each(config.core_count(port), _ => {
    with Db = opened {
      http.serve(
        host,
        port,
        http_config,
        request => access.sign_in(request, admin_token),
        http.json_errors,
        add_routes,
      )
    }
  })
}
