import ./views { JarView, RecordingView }

// Returns the row of a test whose string, columns and jar all have this name, by heading.
fn row_for(name: Str) -> Map<Text, Text> {
  var sheet = new()
  add_test(edit sheet, TestView {
    id: "1",
    string: name,
    grade: :pass,
    corrected_percent: 90,
    delivered_percent: 90,
    temperature_c: -5,
    started_at: Moment.epoch(),
    ended_at: Moment.epoch(),
    rate_minutes: 180,
    end_volts: 1.75,
    interval_seconds: 60,
    jar_count: 1,
    jars_below_end: 1,
    weakest_jars: [JarView { name, volts: 1.7 }],
    uploaded_by: "1",
    uploaded_at: Moment.epoch(),
    recording: RecordingView { url: "/1", bytes: 1, sha256: "1dec0", end_line: 2 },
    stopped: false,
    load_amps: -100,
    load_column: name,
    ignore_columns: [name],
  })

  rows = csv.rows(sheet.take_text(), ',')
  Map.of_pairs(List.filled_by(rows[0].size, at => (rows[0][at], rows[1][at])))
}

// A cell with just the marks that keep it from running, or from being read as a number.
fn as_words(name: Str) -> Text {
  var writer = csv.Writer.for_people(',', [:words])
  writer.write_row([name, ""])
  csv.rows(writer.take_text(), ',')[0][0]
}

// A date has just one ' before it, even if it could also run. No other cell gains one.
fn expect_row(name: Str, is_date: Bool) {
  // Behind a letter, as behind a ', a name only has the marks that follow a separator in it.
  cell = if is_date { "'{as_words("x{name}")[1..]}" } else { as_words(name) }
  var expected = row_for("A")
  for heading in ["string", "load_column", "ignore_columns"] { expected[heading] = cell }
  expected["weakest_jars"] = as_words("{name} (1.7 V)")
  expected["recording_url"] = "/1"
  expected["recording_sha256"] = "1dec0"
  expected["stopped"] = "false"
  expected["load_amps"] = "-100"
  expect row_for(name) == expected
}

const months =
  "January February March April May June July August September October November December"

test "every start of a month's name is a date from three letters on, in any case" {
  for month in months.words() {
    for size in 1..=month.size {
      start = month[..size]
      for word in [Text(start), start.upper_ascii(), start.lower_ascii()] {
        expect_row("{word}1", is_date: size >= 3)
        for other in [word, "{word}x1", "{word}é1", "é{word}1", "{word} 1 {word}"] {
          expect_row(other, is_date: false)
        }
      }
    }
  }
}

test "a date that could also run has just one mark" {
  name = each("=Sep0", "-Sep0", "'Sep0", "\"=Sep0")
  expect row_for(name).get("string") == "'{name}"
}

type Filler = Int where 0 <= it < fillers.size
type Fillers = List<Filler> where it.size <= 4

const fillers: List<Text> = [
  "0", "12", " ", "-", "/", ".", ",", "; ", "'", "\"", "=", "+", "@", "\n", "_", "–", "°",
]

test "whatever is around a month, it's a date if there's a digit and no other letter" (
  before: Fillers,
  after: Fillers,
) {
  (word, is_month) =
    each(("sEp", true), ("May", true), ("Mars", false), ("Mär", false), ("", false))
  (head, tail) = (before.map(at => fillers[at]), after.map(at => fillers[at]))
  has_digit = (head + tail).any(filler => filler.to_int() is not none)
  expect_row((head + [word] + tail).join(""), is_date: is_month and has_digit)
}
