// The form that a technician uploads: its fields, how a browser shows them, and how they're read.
import error
import file_changes { Spool }
import markup
import multipart
import tasks
import extra/mime
import server/http { Request }
import ./capacity { RateMinutes }
import ./discharge { EndVolts, IntervalSeconds, Seconds, Setup, Volts }
import ./load { Amps, Load, LoadAmps }
import ./names
import ./recording { JarCount }
import ./state { Name }

pub const max_bytes = 256 << 20

const file_field = "recording"

// The form's other fields, each with what a bad value is told.
table TextField    | rule: Literal {
  string           | "must be 1 to 100 bytes"
  rate_minutes     | "must be a whole number from 1 to 100,000"
  end_volts        | "must be above 0 and at most 100, to six decimal places"
  interval_seconds | "must be from 0.001 to 86,400, to three decimal places"
  load_amps        | "must be from -100,000 to 100,000 and not 0, to six decimal places"
  load_column      | "must be a name"
  jars             | "must be a whole number from 1 to 1,000"
  ignore_columns   | "must be names with commas between, and none may be empty, repeated or the load's"
}

// What the text fields say. `jars` only checks the recording, so it isn't saved, and doesn't tell
// one form from another.
pub data Declared { string: Name, setup: Setup, jars: JarCount?, ignored: List<Text> }

pub fn html(site: Str) -> Html {
  """
    <form method="post" action="/sites/{site}/tests" enctype="multipart/form-data">
      <p><label>String <input name="string" required></label></p>
      <p><label>Number of jars in the string
        <input name="jars" type="number" min="1" max="1000" required></label></p>
      <p><label>Test rate in minutes, such as 180 for the 3-hour rate
        <input name="rate_minutes" type="number" min="1" required></label></p>
      <p><label>End voltage per jar
        <input name="end_volts" type="number" min="0" step="any" required></label></p>
      <p><label>Sample interval in seconds
        <input name="interval_seconds" type="number" min="0" step="any" required></label></p>
      <p><label>Load in amps, if the logger recorded it, with the sign that it gives a discharge
        <input name="load_amps" type="number" min="-100000" max="100000" step="any"></label></p>
      <p><label>The column that has that current <input name="load_column"></label></p>
      <p><label>Columns to ignore, if any, with commas between
        <input name="ignore_columns"></label></p>
      <p><label>Recording, as CSV with the columns time, temperature_c, and one for each jar
        <input name="recording" type="file" required></label></p>
      <p><button>Grade it</button></p>
    </form>
    """
}

// Copies the form's recording into `spool`, and returns its other fields.
pub fn read(request: Request, edit client: http.Stream, edit spool: Spool) -> Declared {
  // No field that was sent is left unread.
  claim if succeeds {
    any multipart.Reader.finish returned sent {
      every (name, _) in sent.all { multipart.Fields.get(_, name) called }
    }
  }

  content_type = request.header("content-type") else ""
  var form = multipart.form(content_type, max_files: 1), watcher = Watcher(content_type)
  file = form.next_file(() => next_from_client(request, edit client, edit watcher))
  if file?.field_name != file_field { fail missing_file() }

  while form.next_chunk(() => next_from_client(request, edit client, edit watcher)) is some(chunk) {
    spool.add(chunk)
  }

  // The watcher has seen these names, but it can't tell a recording that's text from one that's a
  // file. It also has a parser of its own, and the claim above mustn't rest on the two agreeing.
  fields = form.finish()
  for (name, _) in fields.all { check_text_name(name) }

  declared_in(fields)
}

// Returns the next piece of the request's body, once the names in it have been checked.
fn next_from_client(
  request: Request,
  edit client: http.Stream,
  edit watcher: Watcher,
) -> List<u8>? {
  chunk = try client.next_chunk(request)
  watcher.check(chunk)
  chunk
}

// Returns the recording's next piece, starting from `at`. Grading and saving each read it through.
pub fn next_from_spool(edit spool: Spool, edit at: Size) -> List<u8>? {
  if not tasks.yield_now() { fail error.unavailable("the upload was stopped") }
  spool.next(edit at) catch failure { fail failure.error() }
}

fn missing_file() -> error.Error {
  error.with_field(error.bad_request("must be a file"), file_field)
}

// A name that the form doesn't have may be a misspelling of one that would change the grade.
fn check_text_name(name: Str) {
  if name == file_field { fail missing_file() }
  if TextField.from_name(name) is none {
    fail error.with_field(error.bad_request("isn't one of the form's fields"), name)
  }
}

// A refusal names the first bad field, in the order that they're read here.
fn declared_in(fields: multipart.Fields) -> Declared {
  string = required(fields, :string, text => Name.of(names.trim(text)))
  setup = Setup {
    rate_minutes: required(fields, :rate_minutes, text => RateMinutes.of(try text.to_int())),
    end_volts: required(fields, :end_volts, text => EndVolts.of(try Volts.read(text))),
    interval_seconds: required(
      fields,
      :interval_seconds,
      text => IntervalSeconds.of(try Seconds.read(text)),
    ),
    load: load_in(fields),
  }

  jars = optional(fields, :jars, text => JarCount.of(try text.to_int()))
  ignored = optional(fields, :ignore_columns, text => ignored_names(text, setup.load?.column))
  Declared { string, setup, jars, ignored: ignored else [] }
}

fn load_in(fields: multipart.Fields) -> Load? {
  amps = optional(fields, :load_amps, text => LoadAmps.of(try Amps.read(text)))
  column = optional(fields, :load_column, text => column_name(text))
  if amps is none and column is none { return none }
  Load {
    amps: error.check_field(TextField.load_amps.name, amps, "is needed with load_column"),
    column: error.check_field(TextField.load_column.name, column, "is needed with load_amps"),
  }
}

fn required<T: Owned>(fields: multipart.Fields, field: TextField, parse: fn(Str) -> T?) -> T {
  text = error.check_field(field.name, fields.get(field.name), "is needed")
  error.check_field(field.name, parse(text.trim()), field.rule)
}

// A field that's empty is left out, since a browser sends every field.
fn optional<T: Owned>(fields: multipart.Fields, field: TextField, parse: fn(Str) -> T?) -> T? {
  if (fields.get(field.name) else "").is_empty() { return none }
  required(fields, field, text => parse(text))
}

fn column_name(text: Str) -> Text? {
  name = names.trim(text)
  if name.is_empty() { none } else { name }
}

fn ignored_names(text: Str, load_column: Str?) -> List<Text>? {
  var ignored = Set<Text>()
  for part in text.split(',') {
    name = try column_name(part)
    if ignored.has(name) or name == load_column { return none }
    ignored.add(name)
  }

  ignored.keys()
}

// Checks each field's name as the form arrives, whether it's text or a file. `multipart.Reader`
// can't, since it never shows a file input that was left empty.
type Watcher { parts: mime.Reader }

fn Watcher.new(content_type: Str) -> Watcher {
  var parts = mime.Reader.new(mime.Limits { max_depth: 1 })
  parts.push("content-type: {content_type}\r\n\r\n")
  Watcher { parts }
}

fn Watcher.check(edit self, chunk: [u8]) {
  @parts.push(chunk)
  loop {
    // These failures aren't fatal, and `multipart.Reader` refuses a form that's malformed.
    event = (@parts.next() catch _ { continue }) else return
    if event is not :headers { continue }
    name = @parts.headers().param_lossy("content-disposition", "name") else continue
    if name != file_field { check_text_name(unescaped(name)) }
  }
}

// A browser escapes just these in a field's name.
fn unescaped(name: Str) -> Text {
  name.replace("%22", "\"").replace("%0D", "\r").replace("%0A", "\n")
}
