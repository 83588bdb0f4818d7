// Lays out a history as a sheet, with a row for each test.
import csv
import ./views { short, TestView }

const headings: List<Text> = [
  "string", "started_at", "ended_at", "grade", "corrected_percent", "delivered_percent",
  "temperature_c", "rate_minutes", "end_volts", "interval_seconds", "jar_count", "jars_below_end",
  "weakest_jars", "recording_url", "recording_sha256", "stopped", "load_amps", "load_column",
  "ignore_columns",
]

const name_headings: List<Text> = ["string", "load_column", "ignore_columns"]

// People name the strings and jars, so no cell may run as a spreadsheet's formula. A string's or a
// column's name is also kept from being converted, as 3-4 would be to a date.
pub fn new() -> csv.Writer {
  formats = headings.map(heading => if name_headings.has(heading) {
    csv.ColumnFormat.words
  } else {
    :general
  })

  var sheet = csv.Writer.for_people(',', formats)
  sheet.write_row(headings)
  sheet
}

pub fn add_test(edit sheet: csv.Writer, test: TestView) {
  weakest = test.weakest_jars.map(jar => "{jar.name} ({short(jar.volts)} V)")
  sheet.write_row([
    test.string,
    "{test.started_at}",
    "{test.ended_at}",
    test.grade.name,
    "{test.corrected_percent}",
    "{test.delivered_percent}",
    short(test.temperature_c),
    "{test.rate_minutes}",
    short(test.end_volts),
    short(test.interval_seconds),
    "{test.jar_count}",
    "{test.jars_below_end}",
    weakest.join("; "),
    test.recording.url,
    test.recording.sha256,
    "{test.stopped}",
    test.load_amps.map(amps => short(amps)) else "",
    test.load_column else "",
    test.ignore_columns.join("; "),
  ])
}
