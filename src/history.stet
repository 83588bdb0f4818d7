// The routes that show a site's tests and their recordings.
import json { Json }
import server/attachments
import server/http { Request, SignedIn }
import server/sheets
import server/verbs { Verbs }
import ./access
import ./paging { Paging }
import ./sheet
import ./state { database, Name }
import ./views { TestView }

pub fn add_routes(edit router: http.Router<Text>) {
  router.read("GET /sites/:site/tests", list)
  router.read("GET /sites/:site/tests/:id", show)
  router.stream("GET /sites/:site/tests/:id/recording", send_recording)
  router.stream("GET /sites/:site/history.csv", download_sheet)
}

// With no `string`, the history is of all of the site's strings.
data Filter is http.Query { string: Name? }

data TestList { tests: List<TestView>, next: Text? }
TestList is Json { writes_null = true }

fn list(
  caller: SignedIn<Text>,
  request: Request,
  site: Str,
  filter: Filter,
  paging: Paging,
) -> TestList {
  database.read(request, state => {
    viewer = access.viewer_for(state, caller, site)
    page = state.history(site, filter.string).page(paging.from, paging.limit, ((_, id), stored) => {
      views.of_test(site, id, try viewer.read_test(stored))
    })

    TestList { tests: page.items, next: page.next }
  })
}

fn show(caller: SignedIn<Text>, site: Str, id: Str) -> TestView {
  state = database.state()
  views.of_test(site, id, access.viewer_for(state, caller, site).test(state, id))
}

fn send_recording(
  caller: SignedIn<Text>,
  edit out: http.Stream,
  site: Str,
  id: Str,
  request: Request,
) {
  file = database.read(request, state => {
    access.viewer_for(state, caller, site).test(state, id).recording
  })

  attachments.send(
    request,
    database.upload_folder(),
    file,
    "text/csv",
    "recording-{id}.csv",
    edit out,
  )
}

// A test may name 100 KB of ignored columns, so a whole sheet may not fit in a request's memory.
fn download_sheet(
  caller: SignedIn<Text>,
  edit out: http.Stream,
  site: Str,
  request: Request,
  filter: Filter,
) {
  // A stream doesn't get these three headers by itself, as a whole response does.
  head = http.bytes(200, sheets.content_type, [])
    .as_attachment("history.csv")
    .header("content-security-policy", "sandbox; default-src 'none'")
    .header("referrer-policy", "no-referrer")
    .header("cache-control", "private, no-store")

  out.send_with(head, body => {
    body.add("\u{feff}")  // Excel needs this to read the rest as UTF-8.
    var rows = sheet.new(), paging = Paging { limit: 200 }
    loop {
      page = list(caller, request, site, filter, paging)
      for test in page.tests { sheet.add_test(edit rows, test) }
      body.add(rows.take_text())
      paging.from = page.next else break
    }
  })
}
