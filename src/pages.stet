// What a member sees in a browser: their sites, the upload form, and a test's grade.
import error
import markup
import server/http { IfSignedIn, Request, Response, SignedIn }
import server/page
import server/verbs { Verbs }
import ./access
import ./paging { Paging }
import ./state { database, member_name, Site }
import ./upload_form
import ./views { TestView }

pub fn add_routes(edit router: http.Router<Text>) {
  router.read("GET /", home)
  router.read("GET /sites/:site/upload", upload_page)
  router.read("GET /sites/:site/tests/:id/report", report)
  router.read("GET /sites/:site/tests/:id/withdraw", withdrawal_form)
}

// Programs and browsers post the same forms. A program gets JSON, and a browser is sent to a page.
pub fn is_from_browser(request: Request) -> Bool {
  request.accepts(["application/json", "text/html"]) == "text/html"
}

pub fn errors(request: Request, failure: error.Error) -> Response {
  // The failure may be that the accept header can't be read.
  wants_page = is_from_browser(request) catch _ { false }
  response = if wants_page {
    error_page(failure.status, failure.public_message())
  } else {
    http.coded_errors(request, failure)
  }

  response.header("vary", "accept")
}

pub fn error_page(status: u16, message: Str) -> Response {
  layout(status, "That didn't work", "<p>{message}</p>")
}

fn layout(status: u16, title: Str, content: Html) -> Response {
  page.html(status, """
    <!doctype html>
    <html lang="en">
    <meta charset="utf-8">
    <meta name="viewport" content="width=device-width">
    <title>{title}</title>
    <nav><a href="/">Discharge Test Grader</a></nav>
    <h1>{title}</h1>
    {content}
    </html>
    """)
}

const login_form: Html = """
  <form method="post" action="/login">
    <p><label>Name <input name="name" required></label></p>
    <p><label>Password <input name="password" type="password" required></label></p>
    <p><button>Log in</button> <button formaction="/join">Sign up</button></p>
  </form>
  """

// Anyone may give their site another's name, so it's shown with its owner's. The markup keeps a
// name from imitating that, or reversing the text after it.
fn with_owner(site: Site) -> Html {
  "<bdi>{site.name}</bdi>, owned by <b>{member_name(site.owner)}</b>"
}

fn home(visitor: IfSignedIn<Text>, paging: Paging) -> Response {
  caller = visitor.caller else return layout(200, "Log in", login_form)
  found = database.state().sites_of(caller.id, paging.from, paging.limit)
  var lines = List<Html>()
  if found.items.is_empty() {
    lines.push("<p>Ask a site's owner to add you as a technician.</p>")
  }

  for (id, site) in found.items {
    lines.push("""
      <p>{with_owner(site)}: <a href="/sites/{id}/upload">upload a test</a>,
        or <a href="/sites/{id}/history.csv">download the history</a></p>
      """)
  }

  if found.next is some(next) { lines.push("<p><a href='/?from={next}'>More sites</a></p>") }
  lines.push("<form method='post' action='/logout'><button>Log out</button></form>")
  layout(200, "Your sites", "{lines}")
}

fn upload_page(caller: SignedIn<Text>, site: Str) -> Response {
  found = access.viewer_for(database.state(), caller, site).site
  layout(
    200,
    "Upload a test at {found.name}",
    """
      <p>This test will go to {with_owner(found)}.</p>
      {upload_form.html(site)}
      """,
  )
}

fn report(caller: SignedIn<Text>, site: Str, id: Str) -> Response {
  state = database.state()
  viewer = access.viewer_for(state, caller, site)
  test = views.of_test(site, id, viewer.test(state, id))
  var parts: List<Html> = [details(site, test)]
  if state.is_withdrawn(site, id) {
    parts.insert(0, "<p><b>This test was withdrawn,</b> so it isn't in the history.</p>")
  } else if viewer.may_manage() {
    parts.push("""
      <form method="get" action="/sites/{site}/tests/{id}/withdraw">
        <button>Withdraw this test</button>
      </form>
      """)
  }

  layout(200, "String {test.string}: {test.grade.name}", "{parts}")
}

// The report's button leads here, where the owner has to confirm.
fn withdrawal_form(caller: SignedIn<Text>, site: Str, id: Str) -> Response {
  state = database.state()
  test = views.of_test(site, id, access.viewer_for(state, caller, site).test_to_withdraw(state, id))
  if state.is_withdrawn(site, id) { return http.redirect("/sites/{site}/tests/{id}/report") }
  layout(
    200,
    "Withdraw this test?",
    """
      <p>It will be taken out of the history, and <b>this can't be undone.</b></p>
      <h2>String {test.string}: {test.grade.name}</h2>
      {details(site, test)}
      <form method="post" action="/sites/{site}/tests/{id}/withdraw">
        <button>Yes, withdraw it</button> or <a href="/sites/{site}/tests/{id}/report">keep it</a>
      </form>
      """,
  )
}

fn details(site: Str, test: TestView) -> Html {
  var weakest = List<Html>()
  for jar in test.weakest_jars {
    weakest.push("<li>{jar.name}, at {views.short(jar.volts)} V</li>")
  }

  // A stopped test's string might have lasted longer.
  (at_least, ended) = if test.stopped { ("at least ", "was stopped") } else { ("", "ended") }
  """
    <p>Its corrected capacity is <b>{at_least}{test.corrected_percent}%</b>. It delivered
      {at_least}{test.delivered_percent}% of the {test.rate_minutes}-minute rate at
      {views.short(test.temperature_c)} °C.</p>
    <p>The test began at {test.started_at.text()}, and {ended} at {test.ended_at.text()} with
      {test.jars_below_end} of {test.jar_count} jars below {views.short(test.end_volts)} V.
      The weakest were:</p>
    <ol>{weakest}</ol>
    {load_of(test)}
    {ignored_columns(test)}
    <p><a href="/sites/{site}/tests/{test.id}/recording">Download the recording</a>, or
      <a href="/sites/{site}/history.csv?string={test.string}">this string's history</a>.</p>
    """
}

fn load_of(test: TestView) -> Html {
  (some(amps), some(column)) = (test.load_amps, test.load_column)
    else return "<p>No load was given, so the test began at the first sample.</p>"

  "<p>The load was {views.short(amps)} A, in the column <bdi>{column}</bdi>.</p>"
}

// An ignored column could hide a bad jar, so each is named.
fn ignored_columns(test: TestView) -> Html {
  if test.ignore_columns.is_empty() { return "<p>No column was ignored.</p>" }
  var items = List<Html>()
  for name in test.ignore_columns { items.push("<li>{name}</li>") }
  "<p>These columns were ignored:</p><ul>{items}</ul>"
}
