// Lays out a history as a sheet, with a row for each test.
import csv
import unicode
import ./views { short, TestView }

// The columns in order. Each one's heading is its name.
type Column =
  | string
  | started_at
  | ended_at
  | grade
  | corrected_percent
  | delivered_percent
  | temperature_c
  | rate_minutes
  | end_volts
  | interval_seconds
  | jar_count
  | jars_below_end
  | weakest_jars
  | recording_url
  | recording_sha256
  | stopped
  | load_amps
  | load_column
  | ignore_columns

fn Column.cell_of(self, test: TestView) -> Text {
  match self {
    :string => test.string
    :started_at => "{test.started_at}"
    :ended_at => "{test.ended_at}"
    :grade => test.grade.name
    :corrected_percent => "{test.corrected_percent}"
    :delivered_percent => "{test.delivered_percent}"
    :temperature_c => short(test.temperature_c)
    :rate_minutes => "{test.rate_minutes}"
    :end_volts => short(test.end_volts)
    :interval_seconds => short(test.interval_seconds)
    :jar_count => "{test.jar_count}"
    :jars_below_end => "{test.jars_below_end}"
    :weakest_jars => test.weakest_jars.map(jar => "{jar.name} ({short(jar.volts)} V)").join("; ")
    :recording_url => test.recording.url
    :recording_sha256 => test.recording.sha256
    :stopped => "{test.stopped}"
    :load_amps => test.load_amps.map(amps => short(amps)) else ""
    :load_column => test.load_column else ""
    :ignore_columns => test.ignore_columns.join("; ")
  }
}

const month_names: List<Text> = [
  "january", "february", "march", "april", "may", "june", "july", "august", "september", "october",
  "november", "december",
]

// People name the strings and jars, so no cell may run as a spreadsheet's formula.
pub fn new() -> csv.Writer {
  var sheet = csv.Writer.for_people(',')
  sheet.write_row(Column.all.map(column => Text(column.name)))
  sheet
}

pub fn add_test(edit sheet: csv.Writer, test: TestView) {
  cells = Column.all.map(column => column.cell_of(test))

  // This is the writer's only way to take a format for each cell. None is null.
  formats = List.filled_by(cells.size, i => Column.all[i].format_of(cells[i]))
  sheet.write_row_with_nulls(cells, [], formats)
}

// A string's or a column's name is kept from being converted, as 3-4 or MAR12 would be to a date.
// :words marks the first. :codes marks any cell with a digit, so it's kept for those with a month.
fn Column.format_of(self, cell: Str) -> csv.ColumnFormat {
  if self is not :string | :load_column | :ignore_columns { return :general }
  if is_only_word_a_month(cell) { :codes } else { :words }
}

// Whether there's just one run of letters, and it's the first three or more of a month's name.
fn is_only_word_a_month(cell: Str) -> Bool {
  word = unicode.trim_where(cell, char => not unicode.is_letter(char)).lower_ascii()
  word.size >= 3 and month_names.any(month => month.starts_with(word))
}
