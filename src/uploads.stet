// The route that takes a technician's form, grades its recording, and saves the two together.
import error
import file_changes { Spool }
import json
import tasks
import server/attachments
import server/http { Request, Response, SignedIn }
import server/rules
import server/slots
import server/verbs { Verbs }
import ./access
import ./pages
import ./recording
import ./refusals { Refusal }
import ./reports { agrees_with, Report }
import ./state { database, Test }
import ./upload_form { Declared }
import ./views { TestView }

pub const max_bytes_per_site = 16 << 30

// Each upload takes disk space before any quota counts it.
const uploads_at_once = slots.Limit { name: "uploads", max_per_key: 8 }

pub fn add_routes(edit router: http.Router<Text>) {
  options = http.Options {
    max_body: upload_form.max_bytes,
    stream_body: true,
    time_limit: 2h,
    cpu: 60s,
  }

  router.with(options, group => group.write_stream("POST /sites/:site/tests", upload))
}

fn upload(caller: SignedIn<Text>, edit out: http.Stream, site: Str, request: Request) {
  // Nothing is saved but the report that grading gave, and the settings that it was given.
  claim before save(_, _, declared, report, _) {
    any recording.grade(setup, jars, ignored, _) returned graded {
      setup == declared.setup
        and jars == declared.jars
        and ignored == declared.ignored
        and graded == report
    }
  }

  _ = access.viewer_for(database.state(), caller, site)  // Turn a stranger away before the body.
  wants_page = pages.is_from_browser(request)
  reply = slots.try_run(uploads_at_once, caller.id, () => {
    // The recording waits on disk, since the fields that grade it may come after it in the form.
    file_changes.spool_with(database.upload_folder().path, held: 256 << 10, spool => {
      declared = upload_form.read(request, edit out, edit spool)
      report = grade(declared, edit spool) catch Refusal(refusal) {
        return refused_reply(refusal, wants_page)
      }

      saved_reply(site, save(caller, site, declared, report, edit spool), wants_page)
    })
  }) else fail error.new(429, "you have too many uploads under way", code: "too_many_uploads")

  out.send(reply)
}

fn saved_reply(site: Str, saved: Saved, wants_page: Bool) -> Response {
  if wants_page {
    return http.redirect("/sites/{site}/tests/{saved.view.id}/report")
  }

  http.json_of(if saved.is_new { 201 } else { 200 }, saved.view)
}

// A refusal is a reply and not an `error.Error`, whose message can't quote the form.
fn refused_reply(refusal: Refusal, wants_page: Bool) -> Response {
  view = refusal.view()
  reply = if wants_page {
    pages.error_page(422, view.message)
  } else {
    http.json(422, json.encode(view))
  }

  reply.header("vary", "accept")
}

fn grade(declared: Declared, edit spool: Spool) -> Report {
  claim if succeeds {
    agrees_with(result, declared.setup) and result.outcome.corrected <= 200
  }

  Declared { setup, jars, ignored, .. } = declared
  var at: Size = 0
  recording.grade(setup, jars, ignored, () => next_from_spool(edit spool, edit at))
}

// Returns the recording's next piece, starting from `at`. Grading and saving each read it through.
fn next_from_spool(edit spool: Spool, edit at: Size) -> List<u8>? {
  if not tasks.yield_now() { fail error.unavailable("the upload was stopped") }
  spool.next(edit at) catch failure { fail failure.error() }
}

data Saved { view: TestView, is_new: Bool }

// A client that got no reply sends its form again, so a repeat gets the first test and adds
// nothing.
fn save(
  caller: SignedIn<Text>,
  site: Str,
  declared: Declared,
  report: Report,
  edit spool: Spool,
) -> Saved {
  proved require agrees_with(report, declared.setup) and report.outcome.corrected <= 200

  var at: Size = 0
  attachments.create(
    rules.caller(caller),
    site,
    database.upload_folder(),
    upload_form.max_bytes,
    () => next_from_spool(edit spool, edit at),
    database,
    (state, tx, file) => {
      viewer = access.writer_for(state, tx, site)  // They may have been removed meanwhile.
      test = Test(tx, declared.string, declared.setup, report, file)
      if state.find_repeated(site, test) is some(first_id) {
        first = viewer.test(state, first_id)
        return Saved { view: views.of_test(site, first_id, first), is_new: false }
      }

      id = tx.new_id()
      state.add_test(site, id, test)
      Saved { view: views.of_test(site, id, test), is_new: true }
    },
  )
}
