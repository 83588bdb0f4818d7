// These tests run the real server on a simulated network, disk and clock.
import tasks
import server/access_test { Customer }
import server/request_search
import server/scenarios { Reply, anonymous, as_user, power_loss, start, wait }
import server/two_worlds
import ./helpers/forms { at_load, fields, file, ignoring, passing_form, upload }
import ./helpers/logs { each_minute_to }
import ./helpers/people { add_technician, in_browser, new_site, sign_up, staffed_site }
import ./helpers/recordings { cold_and_worn, passing, stopped_on_time }
import ./helpers/replies { expect_history, path_of, report_page, verdict }

pub fn with_server(scenario: fn()) { scenarios.run(main, scenario) }

// The same, but a site only has room for this many bytes of recordings.
pub fn with_room_for(bytes: Size, scenario: fn()) {
  scenarios.run(() => serve_with_room_for(bytes), scenario)
}

fn serve_with_room_for(bytes: Size) -> u8 {
  serve(bytes) catch failure { panic("the server failed: {failure}") }
  0
}

test "nobody outside a site can tell that it has a test" with scenarios {
  set_time_limit(5m)
  two_worlds.run(with_server, worlds => {
    (ann, bo) = (sign_up("ann"), set_up_customer("bo").people[0])
    site = new_site(ann, "Depot")
    _ = worlds.secretly(
      owner: ann,
      outsiders: [bo, anonymous()],
      () => upload(ann, site, passing_form("A")),
    )
  })
}

test "nobody outside a site can tell that it exists" with scenarios {
  set_time_limit(5m)
  two_worlds.run(with_server, worlds => {
    (ann, bo) = (sign_up("ann"), sign_up("bo"))
    site =
      worlds.secretly(owner: ann, outsiders: [bo], () => ann.post("/sites", `{"name":"Depot"}`))
    expect upload(bo, "/sites/{site.text_at("id")}", passing_form("A")).status() == 404
  })
}

test "a technician logs in, uploads and reads the grade in a browser" with scenarios {
  with_server(() => {
    (ann, guest) = (sign_up("ann"), in_browser(anonymous()))
    expect guest.get("/").contains(`action="/login"`)
    expect guest.post("/join", "name=bo&password=bo+long+password", :form).header("location") == "/"
    login = guest.post("/login", "name=bo&password=bo+long+password", :form)
    expect login.header("location") == "/"

    bo = in_browser(as_user("bo").with_login(login))
    site = new_site(ann, "Depot")
    _ = add_technician(ann, site, "bo")
    expect bo.get("/").contains("{site}/upload")
    form = bo.get("{site}/upload").body
    for name in ["string", "rate_minutes", "end_volts", "interval_seconds", "recording"] {
      expect form.contains("name=\"{name}\"")
    }

    for optional in [
      `<input name="load_amps" type="number" min="-100000" max="100000" step="any">`,
      `<input name="load_column">`,
      `<input name="ignore_columns">`,
    ] {
      expect form.contains(optional)
    }

    expect form.contains(`<input name="jars" type="number" min="1" max="1000" required>`)
    report = bo.get(upload(bo, site, passing_form("<A>")).header("location")).body
    expect report.contains("String &lt;A&gt;: pass") and report.contains("90.0%")
    expect report.contains("J2, at 1.74 V")

    refused =
      upload(bo, site, fields("A", rate: "3") + file(passing.replace("09:02:00", "09:02:01")))
    expect refused.status() == 422 and refused.body.contains("<p>line 4: ")
    expect bo.post("/logout", "", :form).header("location") == "/"
  })
}

test "a test's report page has each of its figures, and links to what backs them" with scenarios {
  with_server(() => {
    (ann, _, site) = staffed_site()
    test = upload(ann, site, fields("A&B", rate: "3") + file(cold_and_worn))
    page = report_page(ann, site, test)
    for passage in [
      "<h1>String A&amp;B: watch</h1>",
      "corrected capacity is <b>83.0%</b>. It delivered 77.7% of the 3-minute rate at 14.5 °C.",
      "began at 2027-01-05T09:00:00.000Z, and ended at 2027-01-05T09:02:20.000Z",
      "with 4 of 6 jars below 1.75 V.",
      "<ol><li>J4, at 1.62 V</li><li>J6, at 1.7 V</li><li>J5, at 1.73 V</li></ol>",
      "No load was given",
      "href=\"{path_of(site, test)}/recording\"",
      "href=\"{site}/history.csv?string=A%26B\"",
    ] {
      expect page.contains(passage)
    }
  })
}

test "a withdrawn test is gone from the history for good" with scenarios {
  with_server(() => {
    (ann, tom, site) = staffed_site()
    mistake = upload(tom, site, fields("A", rate: "180") + file(each_minute_to(30).csv()))
    sound =
      upload(tom, site, fields("A", rate: "180") + file(each_minute_to(170, days_later: 1).csv()))
    expect verdict(mistake) == "201 replace 16.6" and verdict(sound) == "201 pass 94.4"

    (reader, query) = (each(ann, tom), each("", "?string=A"))
    expect_history(reader, site, [mistake, sound], query)
    expect ann.delete(path_of(site, mistake)).status() == 204
    expect_history(reader, site, [sound], query)

    power_loss()
    start([])
    expect_history(reader, site, [sound], query)
    expect ann.delete(path_of(site, mistake)).status() == 204
    expect_history(reader, site, [sound], query)
  })
}

test "only its site's owner withdraws a test" with scenarios {
  with_server(() => {
    (ann, tom, site) = staffed_site()
    eve = sign_up("eve")
    (eves_site, anns_yard) = (new_site(eve, "Depot"), new_site(ann, "Yard"))
    test = upload(tom, site, fields("A", rate: "180") + file(each_minute_to(170).csv()))
    is_withdrawn = each(false, true)
    if is_withdrawn { expect ann.delete(path_of(site, test)).status() == 204 }

    made_up: List<Text> = ["{site}/tests/made-up", "{site}/tests/{"x".repeat(4_000)}"]
    for path in made_up + [path_of(site, test)] {
      refused = tom.delete(path)
      expect refused.status() == 403 and refused.text_at("error") == "not_owner"
      expect eve.delete(path).status() == 404 and anonymous().delete(path).status() == 401
    }

    expect eve.delete(path_of(eves_site, test)).status() == 404
    for path in made_up + [path_of(anns_yard, test)] { expect ann.delete(path).status() == 404 }
    expect_history(ann, site, if is_withdrawn { List<Reply>() } else { [test] })
  })
}

test "a withdrawn test and its recording are kept, for the site's people alone" with scenarios {
  with_server(() => {
    (ann, tom, site) = staffed_site()
    test = upload(tom, site, passing_form("A"))
    expect ann.delete(path_of(site, test)).status() == 204

    // By now the store would have erased a file that no row holds.
    wait(48h, jumps: 10)
    power_loss()
    start([])
    for reader in [ann, tom] {
      expect reader.get(path_of(site, test)).body == test.body
      expect reader.get(test.text_at("recording.url")).body == passing
    }

    eve = sign_up("eve")
    for path in [path_of(site, test), path_of(new_site(eve, "Depot"), test)] {
      for part in ["", "/recording", "/report"] { expect eve.get(path + part).status() == 404 }
    }
  })
}

test "a test that's withdrawn from the wrong string leaves the right one's as it was"
    with scenarios {
  with_server(() => {
    (ann, tom, site) = staffed_site()
    recording = each_minute_to(150).csv()
    (wrong, right) = (
      upload(tom, site, fields("B", rate: "180") + file(recording)),
      upload(tom, site, fields("A", rate: "180") + file(recording)),
    )
    expect verdict(wrong) == "201 watch 83.3" and verdict(right) == "201 watch 83.3"

    expect ann.delete(path_of(site, wrong)).status() == 204
    expect_history(ann, site, [], "?string=B")
    expect_history(ann, site, [right])
    expect ann.get(right.text_at("recording.url")).body == recording
    repeat = upload(tom, site, fields("A", rate: "180") + file(recording))
    expect repeat.status() == 200 and repeat.body == right.body
  })
}

test "a withdrawn test's form makes a new test, which later repeats get" with scenarios {
  with_server(() => {
    (ann, tom, site) = staffed_site()
    recording = each_minute_to(170).csv()
    first = upload(tom, site, fields("A", rate: "180") + file(recording))
    expect ann.delete(path_of(site, first)).status() == 204
    second = upload(tom, site, fields("A", rate: "180") + file(recording))
    expect verdict(second) == "201 pass 94.4"

    if each(false, true) {
      power_loss()
      start([])
    }

    repeat = upload(tom, site, fields("A", rate: "180") + file(recording))
    expect repeat.status() == 200 and repeat.body == second.body
    expect ann.delete(path_of(site, first)).status() == 204
    expect_history(ann, site, [second])

    expect ann.delete(path_of(site, second)).status() == 204
    third = upload(tom, site, fields("A", rate: "180") + file(recording))
    expect third.status() == 201
    expect Set.of([first, second, third].map(test => test.text_at("id"))).size == 3
    expect_history(ann, site, [third])
  })
}

fn ids_in(list: Reply) -> List<Text> {
  List.filled_by(list.int_at("tests.size"), i => list.text_at("tests.{i}.id"))
}

test "withdrawals leave a list's pages full, and an earlier `next` working" with scenarios {
  with_server(() => {
    (ann, tom, site) = staffed_site()
    ids = List.filled_by(
      5,
      i => upload(
        tom,
        site,
        fields("A", rate: "180") + file(each_minute_to(170, days_later: i).csv()),
      ).text_at("id"),
    )
    list = "{site}/tests?limit=2{each("", "&string=A")}"
    earlier = ann.get(list)
    expect ids_in(earlier) == [ids[0], ids[1]]

    for id in ids[1..3] { expect ann.delete("{site}/tests/{id}").status() == 204 }
    expect ids_in(ann.get("{list}&from={earlier.text_at("next")}")) == [ids[3], ids[4]]

    first_page = ann.get(list)
    last_page = ann.get("{list}&from={first_page.text_at("next")}")
    expect ids_in(first_page) == [ids[0], ids[3]]
    expect ids_in(last_page) == [ids[4]] and last_page.json_at("next") == "null"
  })
}

test "a form that's sent again as its test is withdrawn twice never brings it back" with scenarios {
  with_server(() => {
    (ann, tom, site) = staffed_site()
    first = upload(tom, site, passing_form("A"))
    head_start = each(0ms, 10ms, 1s)  // With none, the withdrawals always win.
    replies = simulate(only: [], () => tasks.map_index(3, i => {
      if i == 0 { return upload(tom, site, passing_form("A")) }
      wait(head_start)
      ann.delete(path_of(site, first))
    }))

    expect replies[1].status() == 204 and replies[2].status() == 204
    resent = replies[0]
    if resent.status() == 200 {
      expect resent.body == first.body
      expect_history(ann, site, [])
    } else {
      expect resent.status() == 201 and resent.text_at("id") != first.text_at("id")
      expect_history(ann, site, [resent])
    }
  })
}

test "whatever fails, a withdrawal that got 204 holds, and no test is lost" with scenarios {
  set_time_limit(5m)
  with_server(() => {
    (ann, tom, site) = staffed_site()
    (mistake, sound) = (upload(tom, site, passing_form("B")), upload(tom, site, passing_form("A")))
    reply = simulate(() => ann.delete(path_of(site, mistake)))
    if reply.end is :status(204) { expect_history(ann, site, [sound]) }

    expect ann.delete(path_of(site, mistake)).status() == 204
    expect_history(ann, site, [sound])
    for test in [mistake, sound] {
      expect ann.get(test.text_at("recording.url")).body == passing
    }
  })
}

// The address that a page's one form is sent to, by this method.
fn form_action(page: Reply, method: Str) -> Text {
  expect page.body.count("<form") == 1
  rest = page.body.cut_text("<form method=\"{method}\" action=\"").1 else panic("no such form")
  rest.cut('"').0
}

test "an owner withdraws a test from its report page, once she has confirmed" with scenarios {
  with_server(() => {
    (ann, tom, site) = staffed_site()
    test = upload(tom, site, fields("A", rate: "180") + file(each_minute_to(30).csv()))
    expect not report_page(tom, site, test).lower_ascii().contains("withdraw")

    var browser = in_browser(anonymous()).with_cookies()
    _ = browser.post("/login", "name=ann&password=ann+password")
    report = browser.get("{path_of(site, test)}/report")
    expect report.body.contains("<button>Withdraw this test</button>")
    question_path = form_action(report, "get")
    question = browser.get("{question_path}?")
    expect question.body.contains("String A: replace") and question.body.contains("16.6%")
    expect question.body.contains("<button>Yes, withdraw it</button>")

    confirm_path = form_action(question, "post")
    for (client, status) in [(in_browser(tom), 403), (in_browser(sign_up("eve")), 404)] {
      expect client.get(question_path).status() == status
      expect client.post(confirm_path, "", :form).status() == status
    }

    expect browser.post_cross_site(confirm_path, "").status() == 403
    expect_history(ann, site, [test])

    // She may press it twice.
    for _ in 0..2 {
      expect browser.post(confirm_path, "").body.contains("<h1>Your sites</h1>")
      expect browser.path == "/"
      expect_history(ann, site, [])
    }
  })
}

test "a withdrawn test's report says so, and has no button" with scenarios {
  with_server(() => {
    (ann, tom, site) = staffed_site()
    (test, other) = (upload(tom, site, passing_form("A")), upload(tom, site, passing_form("B")))
    expect in_browser(ann).delete(path_of(site, test)).status() == 204

    reader = each(ann, tom)
    page = report_page(reader, site, test)
    expect page.contains("This test was withdrawn") and page.contains("<b>90.0%</b>")
    expect not page.contains("<form")
    expect not report_page(reader, site, other).contains("withdrawn")
    expect ann.get("{path_of(site, test)}/withdraw").header("location")
      == "{path_of(site, test)}/report"
  })
}

test "an owner who's asked to confirm sees a test's stop, load and ignored columns" with scenarios {
  with_server(() => {
    (ann, tom, site) = staffed_site()
    form = fields("<A>", rate: "180") + at_load() + ignoring("J1") + file(stopped_on_time())
    page = ann.get("{path_of(site, upload(tom, site, form))}/withdraw").body
    for passage in [
      "String &lt;A&gt;: pass",
      "at least 90.0%",
      "was stopped",
      "The load was 100 A",
      "<li>J1</li>",
    ] {
      expect page.contains(passage)
    }
  })
}

// The next two tests find each route by themselves, starting from what this sets up.
fn set_up_customer(name: Str) -> Customer {
  (owner, technician, spare) = (sign_up(name), sign_up("{name}-tech"), sign_up("{name}-spare"))
  site = new_site(owner, "{name} depot")
  _ = add_technician(owner, site, "{name}-tech")
  spare_id = add_technician(owner, site, "{name}-spare").text_at("id")
  _ = upload(technician, site, passing_form("{name} string"))
  Customer {
    people: [owner, technician],
    refused: [
      (technician, "POST DELETE /sites/:site/technicians/*"),
      (technician, "DELETE /sites/:site/tests/:id"),
      (technician, "GET POST /sites/:site/tests/:id/withdraw"),
    ],
    leavers: [(spare, owner.new_request("DELETE", "{site}/technicians/{spare_id}", ""))],
  }
}

test "each route keeps customers apart" with scenarios {
  set_time_limit(5m)

  // A technician may work for several owners, so an owner may name any member.
  any_member = access_test.Exception.shared_input("POST /sites/:site/technicians", "name")
  access_test.run(with_server, set_up_customer, [any_member])
}

test "no sequence of requests breaks a rule" (seed: request_search.Seed) with scenarios {
  request_search.run(with_server, seed, set_up_customer)
}
