// The body of a request that has nothing to say in one.
import error
import json { Json }
import server/http

data NoFields is Json {}

// Fails with 400 unless the body is empty or `{}`. A write whose handler took no body would ignore
// it, and so do what its caller may not have meant.
pub fn check_empty(body: http.Body) {
  if body.bytes.is_empty() { return }
  _ = json.decode_strict<NoFields>(body.bytes) catch _ {
    fail error.bad_request("This takes no fields, so the body has to be empty or \{}.")
  }
}
