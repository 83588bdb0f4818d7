// A site's history as a sheet.
import csv
import server/scenarios { TestClient }
import ../helpers/forms { at_load, fields, file, ignoring, passing_form, upload }
import ../helpers/people { new_site, sign_up, staffed_site }
import ../helpers/recordings { cold_and_worn, one_sample, passing, run_in }
import ../helpers/replies { expect_history, in_sheet }
import ../main { with_server }

with scenarios

test "a string's history downloads as a sheet that names each recording" {
  with_server(() => {
    (ann, _, site) = staffed_site()
    cold = upload(ann, site, fields("A", rate: "3") + file(passing.replace(",25,", ",15,")))
    _ = upload(ann, site, fields("A", rate: "3") + file(run_in(2026)))
    _ = upload(ann, site, passing_form("B"))
    expect in_sheet(ann, site, ["string"]) == ["A", "A", "B"]

    reply = ann.get("{site}/history.csv?string=A")
    expect reply.header("content-disposition").contains("history.csv")
    expect in_sheet(ann, site, ["started_at"], "?string=A")[0].starts_with("2026")
    [headings, _, newer] = csv.rows(reply.body, ',') else panic("it should have two tests")
    expect List.filled_by(headings.size, i => "{headings[i]}={newer[i]}") == [
      "string=A",
      "started_at=2027-01-05T09:00:00.000Z",
      "ended_at=2027-01-05T09:02:42.000Z",
      "grade=pass",
      "corrected_percent=95.7",
      "delivered_percent=90.0",
      "temperature_c=15",
      "rate_minutes=3",
      "end_volts=1.75",
      "interval_seconds=60",
      "jar_count=4",
      "jars_below_end=1",
      "weakest_jars=J2 (1.74 V); J4 (1.8 V); J1 (1.9 V)",
      "recording_url={cold.text_at("recording.url")}",
      "recording_sha256={cold.text_at("recording.sha256")}",
      "stopped=false",
      "load_amps=",
      "load_column=",
      "ignore_columns=",
    ]
  })
}

test "a test's row in the sheet has each of its figures" {
  with_server(() => {
    (ann, _, site) = staffed_site()
    _ = upload(ann, site, fields("A", rate: "3") + file(cold_and_worn))
    for (heading, cell) in [
      ("grade", "watch"),
      ("corrected_percent", "83.0"),
      ("delivered_percent", "77.7"),
      ("temperature_c", "14.5"),
      ("rate_minutes", "3"),
      ("end_volts", "1.75"),
      ("interval_seconds", "60"),
      ("jar_count", "6"),
      ("jars_below_end", "4"),
      ("weakest_jars", "J4 (1.62 V); J6 (1.7 V); J5 (1.73 V)"),
    ] {
      expect in_sheet(ann, site, [heading]) == [cell]
    }
  })
}

test "a sheet has each test once and in order, however many pages they take" {
  with_server(() => {
    (ann, _, site) = staffed_site()
    strings = List.filled_by(each(0, 200, 201, 401), i => "S{i.zero_pad(3)}")
    for string in reverse strings { _ = upload(ann, site, passing_form(string)) }

    reply = ann.get("{site}/history.csv")
    expect reply.header("content-type") == "text/csv; charset=utf-8"
    expect reply.header("content-security-policy") == "sandbox; default-src 'none'"
    expect reply.header("referrer-policy") == "no-referrer"
    expect reply.header("cache-control") == "private, no-store"
    expect reply.body.starts_with("\u{feff}string,")
    expect in_sheet(ann, site, ["string"]) == strings
  })
}

test "a string's or a jar's name can't run as a formula in the sheet" {
  with_server(() => {
    (ann, _, site) = staffed_site()
    _ = upload(ann, site, fields("=1+1", rate: "3") + file(passing.replace("J2", "=2+2")))
    expect in_sheet(ann, site, ["string"]) == ["'=1+1"]
    expect in_sheet(ann, site, ["weakest_jars"])[0].starts_with("'=2+2")
  })
}

// Uploads a test whose string and load's column have this name, and one whose ignored column does.
// Returns those three cells of the sheet.
fn cells_for(client: TestClient, name: Str) -> List<Text> {
  site = new_site(client, "Depot")
  form = fields(name, rate: "3") + file(one_sample.replace("amps", name))
  loaded = upload(client, site, form + at_load("100", name))
  ignored = upload(client, site, form + ignoring(name))
  expect loaded.text_at("string") == name and loaded.text_at("load_column") == name
  expect ignored.text_at("ignore_columns.0") == name

  query = "?string={name.percent_encode()}"
  expect_history(client, site, [loaded, ignored], query)
  [
    in_sheet(client, site, ["string"], query)[0],
    in_sheet(client, site, ["load_column"], query)[0],
    in_sheet(client, site, ["ignore_columns"], query)[1],
  ]
}

test "a name that a spreadsheet would take for a date is marked in the sheet" {
  with_server(() => {
    ann = sign_up("ann")
    for name in [
      "MAR12", "dec1", "SEP-2", "Sept 2", "1-Mar-27", "January 2027", "3-4", "DEC2", "MAR1",
    ] {
      expect cells_for(ann, name) == List.filled(3, "'{name}")
    }

    for name in ["Mar", "MA12", "Marina 2", "MAR12B", "Bank 1", "UPS-1", "12"] {
      expect cells_for(ann, name) == List.filled(3, Text(name))
    }
  })
}
