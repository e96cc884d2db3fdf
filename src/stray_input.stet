// Refuses the parts of a request that a write doesn't read. If it ignored a shot that was named
// there, it would do more than its sender meant.
import error
import json { Json }
import server/http

pub fn refuse_query(request: http.Request) {
  (_, query) = request.target().cut('?')
  error.check(query is none or query == "", "A write takes no query.")
}

data NoFields is Json {}

// Passes an empty body or an empty object, whatever its content type.
pub fn refuse_fields(body: http.Body) {
  if body.bytes.is_empty() { return }
  _ = json.decode_strict<NoFields>(body.bytes) catch _ {
    fail error.bad_request("Send an empty body or an empty object.")
  }
}
