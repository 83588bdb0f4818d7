// Reads what the server says of a test: in an upload's reply, a list, the sheet and a page.
import csv
import server/scenarios { Reply, TestClient }

// An upload's reply in short, such as "201 pass 90.0" or "422 gap, line 4".
pub fn verdict(reply: Reply) -> Text {
  if reply.status() >= 400 {
    return "{reply.status()} {reply.text_at("error")}, {reply.text_at("message").cut(':').0}"
  }

  "{reply.status()} {reply.text_at("grade")} {reply.json_at("corrected_percent")}"
}

pub fn expect_bad_field(reply: Reply, name: Str) {
  expect reply.status() == 400 and reply.text_at("field") == name
  expect reply.text_at("message").starts_with("{name}: ")
}

pub fn path_of(site: Str, test: Reply) -> Text { "{site}/tests/{test.text_at("id")}" }

// A test's report page, on one line.
pub fn report_page(client: TestClient, site: Str, test: Reply) -> Text {
  client.get("{site}/tests/{test.text_at("id")}/report").body.words().list().join(" ")
}

// The string and year of each test in a list.
pub fn listed(reply: Reply) -> List<Text> {
  List.filled_by(reply.int_at("tests.size"), i => {
    "{reply.text_at("tests.{i}.string")} {reply.text_at("tests.{i}.started_at").first_bytes(4)}"
  })
}

// Each test's row in the sheet, as its cells under these headings with a | between them.
pub fn in_sheet(client: TestClient, site: Str, headings: [Str], query: Str = "") -> List<Text> {
  rows = csv.rows(client.get("{site}/history.csv{query}").body, ',')
  columns = headings.map(heading => rows[0].find(heading) else panic("there's no such heading"))
  rows[1..].map(row => columns.map(at => row[at]).join("|"))
}

// Expects the list and the sheet to have just these uploads' tests, in this order.
pub fn expect_history(client: TestClient, site: Str, tests: [Reply], query: Str = "") {
  expect client.get("{site}/tests{query}").json_at("tests")
    == "[{tests.map(test => test.body).join(",")}]"
  expect in_sheet(client, site, ["recording_url"], query)
    == tests.map(test => test.text_at("recording.url"))
}
