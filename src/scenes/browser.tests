// The pages that a member sees in a browser.
import server/scenarios { Reply, anonymous, as_user }
import ../helpers/forms { at_load, fields, file, ignoring, passing_form, upload }
import ../helpers/logs { each_minute_to }
import ../helpers/people { add_technician, in_browser, new_site, sign_up, staffed_site }
import ../helpers/recordings { cold_and_worn, passing, stopped_on_time }
import ../helpers/replies { expect_history, path_of, report_page }
import ../main { with_server }

with scenarios

test "a technician logs in, uploads and reads the grade in a browser" {
  with_server(() => {
    (ann, guest) = (sign_up("ann"), in_browser(anonymous()))
    expect guest.get("/").contains(`action="/login"`)
    expect guest.post("/join", "name=bo&password=bo+long+password", :form).header("location") == "/"
    login = guest.post("/login", "name=bo&password=bo+long+password", :form)
    expect login.header("location") == "/"

    bo = in_browser(as_user("bo").with_login(login))
    site = new_site(ann, "Depot")
    _ = add_technician(ann, site, "bo")
    expect bo.get("/").contains("{site}/upload")
    form = bo.get("{site}/upload").body
    for name in ["string", "rate_minutes", "end_volts", "interval_seconds", "recording"] {
      expect form.contains("name=\"{name}\"")
    }

    for optional in [
      `<input name="load_amps" type="number" min="-100000" max="100000" step="any">`,
      `<input name="load_column">`,
      `<input name="ignore_columns">`,
    ] {
      expect form.contains(optional)
    }

    expect form.contains(`<input name="jars" type="number" min="1" max="1000" required>`)
    report = bo.get(upload(bo, site, passing_form("<A>")).header("location")).body
    expect report.contains("String &lt;A&gt;: pass") and report.contains("90.0%")
    expect report.contains("J2, at 1.74 V")

    refused =
      upload(bo, site, fields("A", rate: "3") + file(passing.replace("09:02:00", "09:02:01")))
    expect refused.status() == 422 and refused.body.contains("<p>line 4: ")
    expect bo.post("/logout", "", :form).header("location") == "/"
  })
}

test "the home page has 50 sites, and a link to any more" {
  with_server(() => {
    ann = sign_up("ann")
    sites = List.filled_by(51, i => new_site(ann, "Depot {i}"))
    first_page = ann.get("/").body
    expect first_page.count("upload a test") == 50

    (up_to_link, _) = first_page.cut_text("'>More sites</a>")
    link = up_to_link.cut_last('\'').1 else panic("it has a link")
    last_page = ann.get(link).body
    expect last_page.count("upload a test") == 1 and not last_page.contains("More sites")
    expect sites.all(site => first_page.contains(site) != last_page.contains(site))
  })
}

test "a test's report page has each of its figures, and links to what backs them" {
  with_server(() => {
    (ann, _, site) = staffed_site()
    test = upload(ann, site, fields("A&B", rate: "3") + file(cold_and_worn))
    page = report_page(ann, site, test)
    for passage in [
      "<h1>String A&amp;B: watch</h1>",
      "corrected capacity is <b>83.0%</b>. It delivered 77.7% of the 3-minute rate at 14.5 °C.",
      "began at 2027-01-05T09:00:00.000Z, and ended at 2027-01-05T09:02:20.000Z",
      "with 4 of 6 jars below 1.75 V.",
      "<ol><li>J4, at 1.62 V</li><li>J6, at 1.7 V</li><li>J5, at 1.73 V</li></ol>",
      "No load was given",
      "href=\"{path_of(site, test)}/recording\"",
      "href=\"{site}/history.csv?string=A%26B\"",
    ] {
      expect page.contains(passage)
    }
  })
}

// The address that a page's one form is sent to, by this method.
fn form_action(page: Reply, method: Str) -> Text {
  expect page.body.count("<form") == 1
  rest = page.body.cut_text("<form method=\"{method}\" action=\"").1 else panic("no such form")
  rest.cut('"').0
}

test "an owner withdraws a test from its report page, once she has confirmed" {
  with_server(() => {
    (ann, tom, site) = staffed_site()
    test = upload(tom, site, fields("A", rate: "180") + file(each_minute_to(30).csv()))
    expect not report_page(tom, site, test).lower_ascii().contains("withdraw")

    var browser = in_browser(anonymous()).with_cookies()
    _ = browser.post("/login", "name=ann&password=ann+password")
    report = browser.get("{path_of(site, test)}/report")
    expect report.body.contains("<button>Withdraw this test</button>")
    question_path = form_action(report, "get")
    question = browser.get("{question_path}?")
    expect question.body.contains("String A: replace") and question.body.contains("16.6%")
    expect question.body.contains("<button>Yes, withdraw it</button>")

    confirm_path = form_action(question, "post")
    for (client, status) in [(in_browser(tom), 403), (in_browser(sign_up("eve")), 404)] {
      expect client.get(question_path).status() == status
      expect client.post(confirm_path, "", :form).status() == status
    }

    expect browser.post_cross_site(confirm_path, "").status() == 403
    expect_history(ann, site, [test])

    // She may press it twice.
    for _ in 0..2 {
      expect browser.post(confirm_path, "").body.contains("<h1>Your sites</h1>")
      expect browser.path == "/"
      expect_history(ann, site, [])
    }
  })
}

test "a withdrawn test's report says so, and has no button" {
  with_server(() => {
    (ann, tom, site) = staffed_site()
    (test, other) = (upload(tom, site, passing_form("A")), upload(tom, site, passing_form("B")))
    expect in_browser(ann).delete(path_of(site, test)).status() == 204

    reader = each(ann, tom)
    page = report_page(reader, site, test)
    expect page.contains("This test was withdrawn") and page.contains("<b>90.0%</b>")
    expect not page.contains("<form")
    expect not report_page(reader, site, other).contains("withdrawn")
    expect ann.get("{path_of(site, test)}/withdraw").header("location")
      == "{path_of(site, test)}/report"
  })
}

test "an owner who's asked to confirm sees a test's stop, load and ignored columns" {
  with_server(() => {
    (ann, tom, site) = staffed_site()
    form = fields("<A>", rate: "180") + at_load() + ignoring("J1") + file(stopped_on_time())
    page = ann.get("{path_of(site, upload(tom, site, form))}/withdraw").body
    for passage in [
      "String &lt;A&gt;: pass",
      "at least 90.0%",
      "was stopped",
      "The load was 100 A",
      "<li>J1</li>",
    ] {
      expect page.contains(passage)
    }
  })
}
