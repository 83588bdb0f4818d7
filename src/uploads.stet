// The route that takes a technician's form, grades its recording, and saves the two together.
import error
import file_changes { Spool }
import json
import multipart
import tasks
import server/attachments
import server/http { Request, Response, SignedIn }
import server/rules
import server/slots
import server/verbs { Verbs }
import ./access
import ./capacity { RateMinutes }
import ./discharge { EndVolts, IntervalSeconds, Seconds, Setup, Volts }
import ./field_names { Watcher }
import ./load { Amps, Load, LoadAmps }
import ./names
import ./pages
import ./recording { JarCount }
import ./refusals { Refusal }
import ./reports { agrees_with, Report }
import ./state { database, Name, Test }
import ./views { TestView }

pub const max_bytes_per_site = 16 << 30
const max_form_bytes = 256 << 20

// Each upload takes disk space before any quota counts it.
const uploads_at_once = slots.Limit { name: "uploads", max_per_key: 8 }

pub fn add_routes(edit router: http.Router<Text>) {
  options = http.Options { max_body: max_form_bytes, stream_body: true, time_limit: 2h, cpu: 60s }
  router.with(options, group => group.write_stream("POST /sites/:site/tests", upload))
}

fn upload(caller: SignedIn<Text>, edit out: http.Stream, site: Str, request: Request) {
  // Nothing is saved but the report that grading gave, and the settings that it was given.
  claim before save(_, _, declared, report, _) {
    any recording.grade(setup, jars, ignored, _) returned graded {
      setup == declared.setup
        and jars == declared.jars
        and ignored == declared.ignored
        and graded == report
    }
  }

  _ = access.viewer_for(database.state(), caller, site)  // Turn a stranger away before the body.
  wants_page = pages.is_from_browser(request)
  reply = slots.try_run(uploads_at_once, caller.id, () => {
    // The recording waits on disk, since the fields that grade it may come after it in the form.
    file_changes.spool_with(database.upload_folder().path, held: 256 << 10, spool => {
      declared = read_form(request, edit out, edit spool)
      report = grade(declared, edit spool) catch Refusal(refusal) {
        return refused_reply(refusal, wants_page)
      }

      saved_reply(site, save(caller, site, declared, report, edit spool), wants_page)
    })
  }) else fail error.new(429, "you have too many uploads under way", code: "too_many_uploads")

  out.send(reply)
}

fn saved_reply(site: Str, saved: Saved, wants_page: Bool) -> Response {
  if wants_page {
    return http.redirect("/sites/{site}/tests/{saved.view.id}/report")
  }

  http.json_of(if saved.is_new { 201 } else { 200 }, saved.view)
}

// A refusal is a reply and not an `error.Error`, whose message can't quote the form.
fn refused_reply(refusal: Refusal, wants_page: Bool) -> Response {
  view = refusal.view()
  reply = if wants_page {
    pages.error_page(422, view.message)
  } else {
    http.json(422, json.encode(view))
  }

  reply.header("vary", "accept")
}

// `jars` only checks the recording, so it isn't saved, and doesn't tell one form from another.
data Declared { string: Name, setup: Setup, jars: JarCount?, ignored: List<Text> }

// Copies the form's recording into `spool`, and returns its other fields.
fn read_form(request: Request, edit out: http.Stream, edit spool: Spool) -> Declared {
  // No field that was sent is left unread.
  claim if succeeds {
    any multipart.Reader.finish returned sent {
      every (name, _) in sent.all { multipart.Fields.get(_, name) called }
    }
  }

  content_type = request.header("content-type") else ""
  var form = multipart.form(content_type, max_files: 1), watcher = Watcher(content_type)
  if form.next_file(() => next_of_form(request, edit out, edit watcher))?.field_name
      != "recording" {
    fail error.with_field(error.bad_request("must be a file"), "recording")
  }

  while form.next_chunk(() => next_of_form(request, edit out, edit watcher)) is some(chunk) {
    spool.add(chunk)
  }

  fields = form.finish()
  for (name, _) in fields.all { field_names.check_text_field(name) }

  string = field(fields, "string", "must be 1 to 100 bytes", text => Name.of(names.trim(text)))
  setup = Setup {
    rate_minutes: field(
      fields,
      "rate_minutes",
      "must be a whole number from 1 to 100,000",
      text => RateMinutes.of(try text.to_int()),
    ),
    end_volts: field(
      fields,
      "end_volts",
      "must be above 0 and at most 100, to six decimal places",
      text => EndVolts.of(try Volts.read(text)),
    ),
    interval_seconds: field(
      fields,
      "interval_seconds",
      "must be from 0.001 to 86,400, to three decimal places",
      text => IntervalSeconds.of(try Seconds.read(text)),
    ),
    load: read_load(fields),
  }

  jars = optional_field(
    fields,
    "jars",
    "must be a whole number from 1 to 1,000",
    text => JarCount.of(try text.to_int()),
  )

  ignored = optional_field(
    fields,
    "ignore_columns",
    "must be names with commas between, and none may be empty, repeated or the load's",
    text => ignored_names(text, setup.load?.column),
  )

  Declared { string, setup, jars, ignored: ignored else [] }
}

fn next_of_form(request: Request, edit out: http.Stream, edit watcher: Watcher) -> List<u8>? {
  chunk = try out.next_chunk(request)
  watcher.check(chunk)
  chunk
}

fn read_load(fields: multipart.Fields) -> Load? {
  amps = optional_field(
    fields,
    "load_amps",
    "must be from -100,000 to 100,000 and not 0, to six decimal places",
    text => LoadAmps.of(try Amps.read(text)),
  )

  column = optional_field(fields, "load_column", "must be a name", text => column_name(text))
  if amps is none and column is none { return none }
  Load {
    amps: error.check_field("load_amps", amps, "is needed with load_column"),
    column: error.check_field("load_column", column, "is needed with load_amps"),
  }
}

fn field<T: Owned>(fields: multipart.Fields, name: Str, rule: Literal, parse: fn(Str) -> T?) -> T {
  text = error.check_field(name, fields.get(name), "is needed")
  error.check_field(name, parse(text.trim()), rule)
}

// A field that's empty is left out, since a browser sends every field.
fn optional_field<T: Owned>(
  fields: multipart.Fields,
  name: Str,
  rule: Literal,
  parse: fn(Str) -> T?,
) -> T? {
  if (fields.get(name) else "").is_empty() { return none }
  field(fields, name, rule, text => parse(text))
}

fn column_name(text: Str) -> Text? {
  name = names.trim(text)
  if name.is_empty() { none } else { name }
}

fn ignored_names(text: Str, load_column: Str?) -> List<Text>? {
  var ignored = Set<Text>()
  for part in text.split(',') {
    name = try column_name(part)
    if ignored.has(name) or name == load_column { return none }
    ignored.add(name)
  }

  ignored.keys()
}

fn grade(declared: Declared, edit spool: Spool) -> Report {
  claim if succeeds {
    agrees_with(result, declared.setup) and result.outcome.corrected <= 200
  }

  Declared { setup, jars, ignored, .. } = declared
  var at: Size = 0
  recording.grade(setup, jars, ignored, () => next_chunk(edit spool, edit at))
}

fn next_chunk(edit spool: Spool, edit at: Size) -> List<u8>? {
  if not tasks.yield_now() { fail error.unavailable("the upload was stopped") }
  spool.next(edit at) catch failure { fail failure.error() }
}

data Saved { view: TestView, is_new: Bool }

// A client that got no reply sends its form again, so a repeat gets the first test and adds
// nothing.
fn save(
  caller: SignedIn<Text>,
  site: Str,
  declared: Declared,
  report: Report,
  edit spool: Spool,
) -> Saved {
  proved require agrees_with(report, declared.setup) and report.outcome.corrected <= 200

  var at: Size = 0
  attachments.create(
    rules.caller(caller),
    site,
    database.upload_folder(),
    max_form_bytes,
    () => next_chunk(edit spool, edit at),
    database,
    (state, tx, file) => {
      viewer = access.writer_for(state, tx, site)  // They may have been removed meanwhile.
      test = Test(tx, declared.string, declared.setup, report, file)
      if state.find_repeated(site, test) is some(first_id) {
        first = viewer.test(state, first_id)
        return Saved { view: views.of_test(site, first_id, first), is_new: false }
      }

      id = tx.new_id()
      state.add_test(site, id, test)
      Saved { view: views.of_test(site, id, test), is_new: true }
    },
  )
}
