// Lays out a history as a sheet, with a row for each test.
import csv
import unicode
import ./views { short, TestView }

const headings: List<Text> = [
  "string", "started_at", "ended_at", "grade", "corrected_percent", "delivered_percent",
  "temperature_c", "rate_minutes", "end_volts", "interval_seconds", "jar_count", "jars_below_end",
  "weakest_jars", "recording_url", "recording_sha256", "stopped", "load_amps", "load_column",
  "ignore_columns",
]

const name_headings: List<Text> = ["string", "load_column", "ignore_columns"]

const month_names: List<Text> = [
  "january", "february", "march", "april", "may", "june", "july", "august", "september", "october",
  "november", "december",
]

// People name the strings and jars, so no cell may run as a spreadsheet's formula.
pub fn new() -> csv.Writer {
  var sheet = csv.Writer.for_people(',')
  sheet.write_row(headings)
  sheet
}

pub fn add_test(edit sheet: csv.Writer, test: TestView) {
  weakest = test.weakest_jars.map(jar => "{jar.name} ({short(jar.volts)} V)")
  cells: List<Text> = [
    test.string,
    "{test.started_at}",
    "{test.ended_at}",
    test.grade.name,
    "{test.corrected_percent}",
    "{test.delivered_percent}",
    short(test.temperature_c),
    "{test.rate_minutes}",
    short(test.end_volts),
    short(test.interval_seconds),
    "{test.jar_count}",
    "{test.jars_below_end}",
    weakest.join("; "),
    test.recording.url,
    test.recording.sha256,
    "{test.stopped}",
    test.load_amps.map(amps => short(amps)) else "",
    test.load_column else "",
    test.ignore_columns.join("; "),
  ]

  // This is the writer's only way to take a format for each cell. None is null.
  formats = List.filled_by(cells.size, i => format_of(headings[i], cells[i]))
  sheet.write_row_with_nulls(cells, [], formats)
}

// A string's or a column's name is kept from being converted, as 3-4 or MAR12 would be to a date.
// :words marks the first. :codes marks any cell with a digit, so it's kept for those with a month.
fn format_of(heading: Str, cell: Str) -> csv.ColumnFormat {
  if not name_headings.has(heading) { return :general }
  if is_only_word_a_month(cell) { :codes } else { :words }
}

// Whether there's just one run of letters, and it's the first three or more of a month's name.
fn is_only_word_a_month(cell: Str) -> Bool {
  word = unicode.trim_where(cell, char => not unicode.is_letter(char)).lower_ascii()
  word.size >= 3 and month_names.any(month => month.starts_with(word))
}
