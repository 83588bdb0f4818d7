// Refuses any field that the upload form doesn't have, since it may be a misspelling of one that
// would change the grade.
import error
import extra/mime

const text_fields: List<Text> = [
  "string", "rate_minutes", "end_volts", "interval_seconds", "jars", "load_amps", "load_column",
  "ignore_columns",
]

pub fn check_text_field(name: Str) {
  if name == "recording" {
    fail error.with_field(error.bad_request("must be a file"), name)
  }

  if not text_fields.has(name) {
    fail error.with_field(error.bad_request("isn't one of the form's fields"), name)
  }
}

// Checks each field's name as the form arrives, whether it's text or a file. `multipart.Reader`
// can't, since it never shows a file input that was left empty.
pub type Watcher { parts: mime.Reader }

pub fn Watcher.new(content_type: Str) -> Watcher {
  var parts = mime.Reader.new(mime.Limits { max_depth: 1 })
  parts.push("content-type: {content_type}\r\n\r\n")
  Watcher { parts }
}

pub fn Watcher.check(edit self, chunk: [u8]) {
  @parts.push(chunk)
  loop {
    // These failures aren't fatal, and `multipart.Reader` refuses a form that's malformed.
    event = (@parts.next() catch _ { continue }) else return
    if event is not :headers { continue }
    name = @parts.headers().param_lossy("content-disposition", "name") else continue
    if name != "recording" { check_text_field(unescaped(name)) }
  }
}

// A browser escapes just these in a field's name.
fn unescaped(name: Str) -> Text {
  name.replace("%22", "\"").replace("%0D", "\r").replace("%0A", "\n")
}
