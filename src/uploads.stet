// The route that takes a technician's form, has its recording graded and saved, and replies.
import error
import file_changes { Spool }
import json
import server/http { Request, Response, SignedIn }
import server/slots
import server/verbs { Verbs }
import ./access
import ./pages
import ./recording
import ./refusals { Refusal }
import ./reports { agrees_with, Report }
import ./saving { save, Saved }
import ./state { database }
import ./upload_form { next_from_spool, Declared }

pub const max_bytes_per_site = 16 << 30

// Each upload takes disk space before any quota counts it.
const uploads_at_once = slots.Limit { name: "uploads", max_per_key: 8 }

pub fn add_routes(edit router: http.Router<Text>) {
  options = http.Options {
    max_body: upload_form.max_bytes,
    stream_body: true,
    time_limit: 2h,
    cpu: 60s,
  }

  router.with(options, group => group.write_stream("POST /sites/:site/tests", upload))
}

fn upload(caller: SignedIn<Text>, edit out: http.Stream, site: Str, request: Request) {
  // Nothing is saved but the report that grading gave, and the settings that it was given.
  claim before save(_, _, declared, report, _) {
    any recording.grade(setup, jars, ignored, _) returned graded {
      setup == declared.setup
        and jars == declared.jars
        and ignored == declared.ignored
        and graded == report
    }
  }

  _ = access.viewer_for(database.state(), caller, site)  // Turn a stranger away before the body.
  wants_page = pages.is_from_browser(request)
  reply = slots.try_run(uploads_at_once, caller.id, () => {
    // The recording waits on disk, since the fields that grade it may come after it in the form.
    file_changes.spool_with(database.upload_folder().path, held: 256 << 10, spool => {
      declared = upload_form.read(request, edit out, edit spool)
      report = grade(declared, edit spool) catch Refusal(refusal) {
        return refused_reply(refusal, wants_page)
      }

      saved_reply(site, save(caller, site, declared, report, edit spool), wants_page)
    })
  }) else fail error.new(429, "you have too many uploads under way", code: "too_many_uploads")

  out.send(reply)
}

fn saved_reply(site: Str, saved: Saved, wants_page: Bool) -> Response {
  if wants_page {
    return http.redirect("/sites/{site}/tests/{saved.view.id}/report")
  }

  http.json_of(if saved.is_new { 201 } else { 200 }, saved.view)
}

// A refusal is a reply and not an `error.Error`, whose message can't quote the form.
fn refused_reply(refusal: Refusal, wants_page: Bool) -> Response {
  view = refusal.view()
  reply = if wants_page {
    pages.error_page(422, view.message)
  } else {
    http.json(422, json.encode(view))
  }

  reply.header("vary", "accept")
}

fn grade(declared: Declared, edit spool: Spool) -> Report {
  claim if succeeds {
    agrees_with(result, declared.setup) and result.outcome.corrected <= 200
  }

  Declared { setup, jars, ignored, .. } = declared
  var at: Size = 0
  recording.grade(setup, jars, ignored, () => next_from_spool(edit spool, edit at))
}
