// A school district's ledger of therapy minutes. NOTES.md lists the rules that must always hold.
// database.stet has the tables, and access.stet and its parts say who may reach which rows.

import cores
import keys
import settings
import smtp
import system
import zone
import server/config
import server/db { Db }
import server/email_codes
import server/http
import server/tables
import ./access
import ./accounts
import ./closures
import ./confirming
import ./database
import ./guardians
import ./mandates
import ./missed
import ./owed
import ./progress
import ./schools
import ./services
import ./sessions
import ./shortfalls
import ./students

// A parent's token is only made once a code for that same address has been accepted.
claim before confirming.issue_token(_, address) inside confirming.confirm {
  email_codes.use_up(email: address) returned _
}

claim never uses access.all_parent_tokens except [confirming.issue_token, confirming.sign_out]

// A parent's request can only reach a child's rows through `access.query`, which has their rule.
claim never uses tables.Shared.rows except [
  access.query,
  // Each of these has to be given one of the staff.
  access.accounts,
  access.schools,
  access.schools_to_change,
  access.closures,
  access.closures_to_change,
  access.services,
  access.services_to_change,
  access.students_to_change,
  access.parents,
  access.guardians,
  access.mandates,
  access.mandates_to_change,
  access.sessions_to_change,
  access.missed_to_change,
  access.directory,
  closures.add_closure,
  closures.remove_closure,
  mandates.add_mandate,
  sessions.log_session,
  sessions.remove_session,
  missed.record_missed,
  missed.remove_missed,
  // These are for confirming an address, and return nothing of a child's.
  access.parent_on_file,
  access.all_parent_tokens,
]

// A `column` only tells the library where a table's ids are.
claim never uses tables.Shared.whole except [
  access.sign_in,
  access.Accounts.column,
  access.Schools.column,
  access.Students.column,
  access.Parents.column,
  access.Mandates.column,
  access.Sessions.column,
  access.MissedSessions.column,
]

fn add_routes(edit router: http.Router<Text>) {
  accounts.add_routes(edit router)
  schools.add_routes(edit router)
  closures.add_routes(edit router)
  services.add_routes(edit router)
  students.add_routes(edit router)
  guardians.add_routes(edit router)
  confirming.add_routes(edit router)
  mandates.add_routes(edit router)
  sessions.add_routes(edit router)
  missed.add_routes(edit router)
  progress.add_routes(edit router)
  shortfalls.add_routes(edit router)
  owed.add_routes(edit router)
  router.health("/healthz", () => true)
}

pub fn main() {
  host = settings.host("HOST") else "127.0.0.1"
  port = settings.port("PORT") else 8080
  admin_token = Keys.get("ADMIN_TOKEN") else fail config.invalid("ADMIN_TOKEN", "it isn't set")
  if not keys.has_min_size(admin_token, 16) {
    fail config.invalid("ADMIN_TOKEN", "it's under 16 bytes, so it could be guessed")
  }

  sender = settings.parsed("MAIL_FROM", smtp.Address.parse, "an email address")
    else fail config.invalid("MAIL_FROM", "it isn't set")
  _ = confirming.mail_relay()  // Each core makes its own, so this only checks the settings.
  district_zone = zone.local(system.time_zone())

  // Check the settings first, since a migration can't be undone.
  http_config = http.Config { max_body: 65_536 }
  http_config.validate(host)

  // Transactions behave as if they ran one at a time, across all copies of the server. So what a
  // handler has read is still true when it commits.
  var opened = db.open_from_settings(db.all_serializable())
  opened.migrate<database.Migrations>()

  cores.each(config.core_count(port), _ => {
    relay = confirming.mail_relay()
    with Db = opened, settings.Given = settings.give(district_zone) {
      http.serve(
        host,
        port,
        http_config,
        request => access.sign_in(request, admin_token),
        http.json_errors,
        router => {
          add_routes(edit router)
          router.background(() => confirming.mail_codes(relay, sender))
        },
      )
    }
  })
}
