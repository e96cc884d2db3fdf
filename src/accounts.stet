// Signing up and logging in. An account is never removed, since its notes stay on record.
import error
import settings
import server/account
import server/http { Anyone, NoLimit, Request, Response, SignedIn }
import server/members
import server/verbs { Verbs }
import ./join_code { JoinCode }
import ./state { database }

pub fn add_routes(edit router: http.Router<Text>) {
  router.write("POST /logout", log_out)

  // These hash a password, so they get a longer time limit.
  router.with(members.slow, group => {
    group.write("POST /join", join)
    group.write("POST /login", log_in)
  })
}

// server/members limits the rate of these two itself.
fn join(_: Anyone<NoLimit>, request: Request) -> Response {
  // This comes first, or the sign-up's 409 would tell a stranger which names are taken.
  settings.Given<JoinCode>.get().check(request)

  // The service sends no mail, so it couldn't tell whose an email address is.
  sent = account.text_if_sent(request, "name") catch _ { none }  // The sign-up refuses that itself.
  if sent is some(name) and name.has('@') {
    fail error.bad_request("A name can't have an @ in it.", code: "bad_name")
  }

  members.sign_up_by_name(request, database)
}

fn log_in(_: Anyone<NoLimit>, request: Request) -> Response {
  members.log_in_by_name(request, database)
}

fn log_out(caller: SignedIn<Text>, request: Request) -> Response {
  members.log_out(request, caller, database)
}
