// The code that a sign-up needs, if the operator has set one.
import error
import settings
import sha256
import server/account
import server/http

const min_characters = 16

// Only the hash is kept, so the code can't be shown, and a comparison doesn't give away its length.
pub type JoinCode { hash: [u8; 32]? }

// A JOIN_CODE that's empty is refused, or a slip in a deployment would open sign-up to everyone.
pub fn from_settings() -> JoinCode {
  // `settings.has` would count an empty variable as unset.
  if not Env.names().has("JOIN_CODE") { return JoinCode { hash: none } }
  if settings.secret("JOIN_CODE") is some(code) and code.expose().char_count() >= min_characters {
    return JoinCode { hash: sha256.sha256(code.expose()) }
  }

  fail settings.invalid("JOIN_CODE", "must have at least {min_characters} characters")
}

// Fails with 403 if a code is needed, and the request's body doesn't have it.
pub fn JoinCode.check(self, request: http.Request) {
  claim if succeeds { JoinCode.admits returned true }

  sent = account.text_if_sent(request, "code") catch _ { none }  // An unreadable code is wrong too.
  if not @admits(sent) {
    fail error.forbidden("Signing up takes the right join code.", code: "bad_code")
  }
}

fn JoinCode.admits(self, sent: Text?) -> Bool {
  claim result == (@hash is none or (sent is some(code) and @hash == sha256.sha256(code)))

  wanted = @hash else return true
  sent is some(code) and sha256.constant_time_eq(sha256.sha256(code), wanted)
}
