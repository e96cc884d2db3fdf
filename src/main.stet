// A service that merges reviewers' notes into each effects artist's list. NOTES.md has the rules
// that must always hold, and README.md says what checks each of them.

import cores
import settings
import system
import server/auth
import server/config
import server/http
import server/members
import server/saved_state
import ./accounts
import ./approvals
import ./clashes
import ./join_code
import ./lists
import ./notes
import ./notices
import ./productions
import ./shots
import ./state { database }
import ./swing_report

// No sign-up skips the join code. package.stet rules out the other ways that server/members has
// to add an account.
claim before members.sign_up_by_name(request, _) { join_code.JoinCode.check(_, request) returned _ }

fn add_routes(edit router: http.Router<Text>) {
  accounts.add_routes(edit router)
  productions.add_routes(edit router)
  shots.add_routes(edit router)
  notes.add_routes(edit router)
  lists.add_routes(edit router)
  clashes.add_routes(edit router)
  swing_report.add_routes(edit router)
  approvals.add_routes(edit router)
  notices.add_routes(edit router)
  router.health("/healthz", () => true)
}

fn sign_in(request: http.SignInRequest) -> auth.SignIn<Text> {
  members.identify_caller(request, database.members())
}

// HOSTS lists the names that the server answers to, and DATA is the folder for its data. If
// JOIN_CODE is set, a sign-up needs it.
fn main() {
  system.private_file_modes()  // so that this machine's other users can't read what it saves
  host = settings.host("HOST") else "127.0.0.1"
  port = settings.port("PORT") else 8080
  code = join_code.from_settings()

  http_config = http.Config { max_body: 65_536, logged_params: ["production", "id"] }

  // Check the settings first, since opening the data may upgrade it, and that can't be undone.
  http_config.validate(host)
  with saved_state.Store = database.open(), settings.Given = settings.give(code) {
    // Up to four cores serve requests. They share what's provided above, and each has its own
    // copy of anything that's created inside this call (`stet doc SERVICE.cores`).
    cores.each(config.core_count(port), _ => {
      http.serve(
        host,
        port,
        http_config,
        sign_in,
        http.coded_errors,
        add_routes,
        store: database.upkeep(),
      )
    })
  }
}
