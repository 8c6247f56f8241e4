// ETags, which keep a controller's old copy from undoing another's change.
import error
import json { Json }
import time { Date }
import server/http { Request, Response }

// What a controller reads whole, and sends back whole.
pub type Document = network | day(Date)

// This is saved, so it mustn't change.
pub fn Document.key(self) -> Text {
  match self {
    :network => "network"
    :day(date) => "{date}"
  }
}

fn etag(tag: Text) -> Text { http.Version { tag }.etag() }

pub fn respond<T: Json>(shown: T, tag: Text) -> Response {
  http.json_of(200, shown).header("etag", etag(tag))
}

// Call this inside the change, so that no other gets in between and a retry gets its first reply.
// `check_preconditions` would accept `*`, which doesn't say what its sender has seen.
pub fn check_if_match(request: Request, current: Text) {
  seen = request.header("if-match") else return
  if not seen.split(',').any(tag => tag.trim() == etag(current)) {
    fail error.new(412, "If-Match isn't the current tag, so read this again", code: "stale")
  }
}
