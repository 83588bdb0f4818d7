import time
import ./capacity { Degrees, Grade, Percent, RateMinutes }
import ./discharge { EndVolts, Outcome, Volts }
import ./jars { Jar }
import ./load { Amps, Load }
import ./refusals { Reason }

const header = "time,temperature_c,A,B\n"
const start = header + "2027-01-05T09:00:00Z,25,2.1,2.1\n"

const whole = start
  + "2027-01-05T09:01:00Z,25,2.0,1.9\n"
  + "2027-01-05T09:01:44Z,26,1.9,1.8\n"
  + "2027-01-05T09:01:45Z,26,1.9,1.7\n"

fn grade_bytes(
  bytes: [u8],
  chunk_size: Size = 4_096,
  rate_minutes: RateMinutes = 2,
  ignored: [Text] = [],
  load: Load? = none,
  end_volts: EndVolts = 1.75,
) -> Report {
  var at: Size = 0
  grade(Setup { rate_minutes, end_volts, interval_seconds: 60, load }, none, ignored, () => {
    if at == bytes.size { return none }
    chunk = bytes[at..].first_items(chunk_size)
    at += chunk.size
    copy chunk
  })
}

fn refusal_of(bytes: [u8], rate_minutes: RateMinutes = 2, end_volts: EndVolts = 1.75) -> Refusal? {
  _ = grade_bytes(bytes, rate_minutes: rate_minutes, end_volts: end_volts) catch Refusal(refusal) {
    return refusal
  }

  none
}

test "a recording is graded, however it's split into chunks" {
  report = grade_bytes(whole, each(1, 7, 4_096))
  expect report.outcome is Outcome { corrected: 87.5, grade: :watch, .. }
  expect report.outcome.ended_at == time.parse("2027-01-05T09:01:45Z")
  expect (report.end_line, report.jar_count, report.jars_below_end) == (5, 2, 1)
  expect report.weakest == [Jar { name: "B", volts: 1.7 }, Jar { name: "A", volts: 1.9 }]
}

test "the usual variations of CSV are read alike" {
  variation = each(
    whole.replace("\n", "\r\n"),
    whole.replace(",", " , "),
    whole.replace("time,temperature_c,A", `"Time",Temperature_C,"A"`),
    whole.replace("09:01:00Z", "10:01:00+01:00"),
    "\u{feff}" + whole + "\n",
    Text(whole.trim()),
  )

  expect grade_bytes(variation) == grade_bytes(whole)
}

test "blanks around a jar's name aren't part of it" {
  blank = each(" ", "\u{a0}", "\u{3000}", "\u{200b}")
  expect grade_bytes(whole.replace(",B", ",{blank}B{blank}")) == grade_bytes(whole)
  expect refusal_of(whole.replace(",B", each(",A{blank}", ",{blank}")))
    == Refusal { line: 1, reason: :bad_jar_name }
}

test "a blank line is skipped, even if it has spaces, but a row of empty cells is refused" {
  blank = each("", "\r", "  ", " \t\r")
  report = grade_bytes(whole.replace("\n", "\n{blank}\n"))
  expect report.outcome == grade_bytes(whole).outcome and report.end_line == 9
  expect refusal_of("{start},,,\n") == Refusal { line: 3, reason: :bad_time }
}

test "a blank first line is skipped, with or without a byte-order mark" {
  report = grade_bytes("{each("", "\u{feff}")}{each("", "\r", "  ", " \t\r")}\n{whole}")
  expect report.outcome == grade_bytes(whole).outcome and report.end_line == 6
}

test "no bytes after the end change the result" (tail: List<u8>) {
  expect grade_bytes(concat([whole, tail])) == grade_bytes(whole)
}

test "nor does a line after the end that's too long, or a quote that's never closed" {
  tail = each("2".repeat(300_000), "\"2,2\n")
  expect grade_bytes(whole + tail, each(4_096, 1 << 20)) == grade_bytes(whole)
}

test "a bad header is refused" {
  (text, reason) = each(
    ("", Reason.bad_header(:malformed)),
    ("time,temperature_c\n", :bad_header(:malformed)),
    ("time,temperature_f,A\n", :bad_header(:malformed)),
    ("time;temperature_c;A\n", :bad_header(:malformed)),
    ("time,temperature_c,A,\n", :bad_jar_name),
    ("time,temperature_c,A, A\n", :bad_jar_name),
    ("time,temperature_c,{"A".repeat(101)}\n", :bad_jar_name),
    ("time,temperature_c{",A".repeat(1_001)}\n", :too_long),
    (header, Reason.no_end),
  )

  expect refusal_of(text) == Refusal { line: 1, reason }
}

test "a bad sample before the end is refused, with its line" {
  (line, reason) = each(
    ("2027-01-05T09:01:00.000001Z,25,2,1.7", Reason.gap),
    ("9999-12-31T23:59:59Z,25,2,2", :gap),
    ("2027-01-05T09:00:00Z,25,2,2", :out_of_order),
    ("2027-01-05T09:01:00,25,2,2", :bad_time),
    ("2027-01-05T09:01:00Z,77,2,2", :bad_temperature),
    ("2027-01-05T09:01:00Z,60.000001,2,2", :bad_temperature),
    ("2027-01-05T09:01:00Z,-40.000001,2,2", :bad_temperature),
    ("2027-01-05T09:01:00Z,25,,1.7", :bad_voltage),
    ("2027-01-05T09:01:00Z,25,NaN,2", :bad_voltage),
    ("2027-01-05T09:01:00Z,25,2,1.7499999", :bad_voltage),
    ("2027-01-05T09:01:00Z,25,1.7", :wrong_width),
    ("2027-01-05T09:01:00Z,25,2,2,1.7", :wrong_width),
    ("2027-01-05T09:01:00Z,25,\"2,2", :bad_csv),
    ("2".repeat(300_000), Reason.too_long),
    ("2027-01-05T09:01:00Z,25,1.75,1.75", :no_end),
  )

  expect refusal_of("{start}{line}\n") == Refusal { line: 3, reason }
}

test "a jar's name may have 100 bytes, and a line 256 KiB with its ending" {
  name = "é".repeat(50)
  expect grade_bytes(whole.replace(",B", ",{name}")).weakest[0].name == name

  last = "2027-01-05T09:01:00Z,25,2,1.7"
  expect refusal_of("{start}{last.pad_end(262_143)}\n") is none
  expect refusal_of("{start}{last.pad_end(262_144)}\n") == Refusal { line: 3, reason: :too_long }
}

test "every rule applies to what's left of a time after its sixth decimal place" {
  // This would be a gap, by 900 ns.
  expect refusal_of(start + "2027-01-05T09:01:00.0000009Z,25,2,1.7\n") is none

  // This would fall just short of 80%.
  short = whole
    .replace("09:01:44Z", "09:01:35Z")
    .replace("09:01:45Z", "09:01:36Z")
    .replace("09:00:00Z", each("09:00:00.0000009Z", "10:00:00.0000000001+01:00"))
  expect grade_bytes(short).outcome is Outcome { corrected: 80, grade: :watch, .. }

  expect grade_bytes(
    whole.replace("45Z", each("45.000001Z", "45.000001000+00:00", "45.0000019Z"))
  ).outcome.ended_at == time.parse("2027-01-05T09:01:45.000001Z")
}

test "no digits after a time's sixth decimal place change the result" (first: u64, rest: u64) {
  recording = whole.replace("2027", each("2027", "1969"))
  finer =
    recording.replace("09:00:00Z", "09:00:00.000000{first}+00:00").replace("Z", ".000000{rest}Z")
  expect grade_bytes(finer) == grade_bytes(recording)
}

test "a recording that's sampled each second through a leap second is refused" {
  fraction = each("", ".1234567")
  times = ["2016-12-31T23:59:59", "2016-12-31T23:59:60", "2017-01-01T00:00:00"]
  samples = times.map(at => "{at}{fraction}Z,25,2,2\n").join("")
  expect refusal_of(header + samples) == Refusal { line: 4, reason: :out_of_order }
}

// One row of a generated recording. A pause of 61 s is a gap, and under 1,750 mV ends the test. A
// row that isn't worn has its readings raised by 3 mV, so that many recordings run for a while.
type Pause = Int where 55 <= it <= 61
type Millivolts = Int where 1_747 <= it <= 1_756
type WholeDegrees = Int where -40 <= it <= 60
type FewJars = Int where 1 <= it <= 5

data Row {
  pause: Pause,
  degrees: WholeDegrees,
  millivolts: [Millivolts; 5],
  is_worn: Bool,
  follows_blank_line: Bool,
}

fn Row.readings(self, jar_count: FewJars) -> List<Int> {
  @millivolts[..jar_count].map(millivolts => millivolts + if @is_worn { 0 } else { 3 })
}

// Most drawn temperatures are too far apart to be graded. This keeps them within 10 °C of each
// other, and often just that far apart.
fn Row.steadied(self, first: Row) -> Row {
  Row { ..self, degrees: @degrees.clamp(first.degrees - 5, first.degrees + 5) }
}

// Returns the rows as they were drawn, and with steady temperatures.
fn each_climate(drawn: [Row]) -> List<Row> {
  each(copy drawn, drawn.map(row => row.steadied(drawn[0])))
}

// With the second, no jar is ever low, and a row's readings are around twice the end voltage.
fn each_end_volts() -> EndVolts { each(EndVolts(1.75), EndVolts(0.876)) }

fn as_csv(rows: [Row], jar_count: FewJars) -> Text {
  var text = "time,temperature_c", at = Moment.epoch()
  for jar in 0..jar_count { text.add(",J{jar}") }
  for row in rows {
    at += Duration.from_seconds(row.pause)
    if row.follows_blank_line { text.add("\n") }
    text.add("\n{at},{row.degrees}")
    for millivolts in row.readings(jar_count) { text.add(",1.{millivolts - 1_000}") }
  }

  text + "\n"
}

// The line that the last of these rows is on.
fn last_line(rows: [Row]) -> Int { 1 + rows.size + rows.count(row => row.follows_blank_line) }

// The functions whose names begin with `modeled_` are the rules of SPEC.md, README.md and NOTES.md,
// done the slow way. They mustn't call the code that they check.
fn modeled_tenths(seconds: Int, rate_minutes: Int, degrees: Int) -> Int {
  expected_ms = rate_minutes * 60 * (1_000 + 6 * (degrees - 25))
  var tenths = 0
  while (tenths + 1) * expected_ms <= seconds * 1_000 * 1_000 { tenths += 1 }
  tenths
}

fn modeled_grade(tenths: Int) -> Grade {
  if tenths < 800 { :replace } else if tenths < 900 { :watch } else { :pass }
}

fn modeled_low(readings: [Int], end_volts: EndVolts) -> Bool {
  readings.any(millivolts => millivolts * 1_000 < end_volts.units)
}

fn modeled_per_cell(readings: [Int], end_volts: EndVolts) -> Bool {
  readings.all(millivolts => millivolts * 500 > end_volts.units)
}

fn modeled_jump(first: Row, second: Row) -> Reason {
  :temperature_jump(
    Degrees.units(first.degrees * 1_000_000),
    Degrees.units(second.degrees * 1_000_000),
  )
}

fn modeled_weakest(readings: [Int]) -> List<Jar> {
  var ranked = List<Jar>()
  for millivolts in 1_740..1_760 {
    for jar, reading in readings {
      if reading == millivolts {
        ranked.push(Jar { name: "J{jar}", volts: Volts.units(reading * 1_000) })
      }
    }
  }

  ranked.first_items(3)
}

test "grading matches a plain model" (drawn: List<Row>, jar_count: FewJars) {
  rows = each_climate(drawn)
  text = as_csv(rows, jar_count)
  (rate, end_volts) = (each(1, 2, 10), each_end_volts())
  refusal = refusal_of(text, rate, end_volts)
  if rows.size > 0 and modeled_per_cell(rows[0].readings(jar_count), end_volts) {
    expect refusal == Refusal { line: last_line(rows[..1]), reason: :implausible_end_volts }
    return
  }

  end = rows.find_where(row => modeled_low(row.readings(jar_count), end_volts))
  counted = if end is some(at) { rows[..at + 1] } else { rows[..] }
  for at in 1..counted.size {
    if counted[at].pause > 60 {
      expect refusal == Refusal { line: last_line(rows[..at + 1]), reason: :gap }
      return
    }

    if at == 1 and (rows[1].degrees - rows[0].degrees).abs() > 10 {
      expect refusal
        == Refusal { line: last_line(rows[..2]), reason: modeled_jump(rows[0], rows[1]) }
      expect (refusal?.view().message else "").ends_with(
        ", from {rows[0].degrees}.000000 °C to {rows[1].degrees}.000000 °C"
      )
      return
    }
  }

  if end is none {
    expect refusal == Refusal { line: last_line(rows), reason: :no_end }
    return
  }

  seconds = counted[1..].sum(row => Int(row.pause))
  tenths = modeled_tenths(seconds, rate, rows[0].degrees)
  if tenths > 2_000 {
    expect refusal
      == Refusal { line: last_line(counted), reason: :implausible_capacity(Percent.units(tenths)) }
    expect (refusal?.view().message else "").ends_with(" of {tenths / 10}.{tenths % 10}%")
    return
  }

  last_step = if counted.size > 1 { Int(counted[counted.size - 1].pause) } else { 0 }
  earlier = modeled_grade(modeled_tenths(seconds - last_step, rate, rows[0].degrees))
  if last_step * 100 > 2 * rate * 60 and Int(earlier) < Int(modeled_grade(tenths)) {
    expect refusal == Refusal { line: last_line(counted), reason: :too_coarse }
    return
  }

  report = grade_bytes(text, rate_minutes: rate)
  expect report.outcome.corrected.units == tenths
  expect report.outcome.grade == modeled_grade(tenths)
  expect report.outcome.delivered.units == modeled_tenths(seconds, rate, 25)
  expect report.outcome.temperature.units == rows[0].degrees * 1_000_000
  expect report.outcome.started_at.seconds() == rows[0].pause
  expect report.outcome.ended_at.seconds() == rows[0].pause + seconds

  at_end = counted[counted.size - 1].readings(jar_count)
  expect report.end_line == last_line(counted)
  expect report.jar_count == jar_count
  expect report.jars_below_end == at_end.count(millivolts => millivolts < 1_750)
  expect report.weakest == modeled_weakest(at_end)
}

test "a damaged recording is graded or refused, and never panics" (at: u8, byte: u8) {
  var bytes = copy whole.bytes
  bytes[Int(at) % bytes.size] = byte
  _ = refusal_of(bytes)
}

test "a recording that's cut off inside its last reading doesn't condemn a sound jar" {
  // The logger was writing 1.95.
  cut = "{header}2027-01-05T09:00:00Z,25,2.10,2.10\n2027-01-05T09:01:00Z,25,2.00,{each("1", "1.")}"
  expect refusal_of(cut) == Refusal { line: 3, reason: :cut_off(:voltage) }
}

test "if a logger drops trailing zeros, a short last reading needs its line ending" {
  short = """
    {header}2027-01-05T09:00:00Z,25,2.1,2.08
    2027-01-05T09:01:00Z,25,2,1.9
    2027-01-05T09:01:30Z,25,1.9,1.7
    """

  expect refusal_of(short) == Refusal { line: 4, reason: :cut_off(:voltage) }
  expect refusal_of(short + each("\n", "4")) is none
}

type FewRows = List<Row> where it.size <= 5

// At this rate, so few rows aren't refused for the grade that they'd get.
fn report_of(bytes: [u8]) -> Report? {
  grade_bytes(bytes, rate_minutes: 10) catch Refusal(_) { return none }
}

test "wherever a recording is cut, it's refused or it gets the whole one's report" (
  drawn: FewRows,
  jar_count: FewJars,
) {
  rows = each_climate(drawn)
  bytes = as_csv(rows, jar_count).replace("\n", each("\n", "\r\n")).into_bytes()
  uncut = report_of(bytes)
  for size in 0..bytes.size {
    report = report_of(bytes[..size])
    expect report is none or report == uncut
  }

  // A last line that's whole needs no ending, unless it's the only sample.
  if rows.size > 1 { expect report_of(bytes.trim_end()) == uncut }
}

fn quoted(cell: Str) -> Text { "\"{cell.replace("\"", "\"\"")}\"" }

test "no text in an ignored cell changes the result, or looks cut off" (note: Text) {
  cell = quoted(note.replace("\n", " "))
  noted = whole.replace("\n", ",{cell}\n").replace("B,{cell}", "B,note")
  report = grade_bytes(each(noted, Text(noted.trim_end())), ignored: ["note"])
  expect report == reports.with_ignored(grade_bytes(whole), ["note"])
}

test "only a last column that isn't ignored can look cut off" {
  cut = "{header}2027-01-05T09:00:00Z,25,2.10,2.10\n2027-01-05T09:01:00Z,25,1.70,1"
  expect grade_bytes(cut, ignored: ["B"]).weakest == [Jar { name: "A", volts: 1.7 }]
  expect grade_bytes(cut, ignored: ["A"]) fails Refusal { line: 3, reason: :cut_off(:voltage) }
}

test "a line with an ignored cell still has to be one row of CSV" {
  cell = each(`12" cable`, "\"two\nlines\"")
  expect grade_bytes("{start}2027-01-05T09:01:00Z,25,1.7,{cell}\n", ignored: ["B"]) fails Refusal {
    line: 3,
    reason: :bad_csv,
  }
}

// A generated row from a logger that also records current. Most rows have no gap and are at load,
// so that many tests get as far as a stop.
type Choice = Int where 0 <= it < 8
data LoggedRow { row: Row, may_have_gap: Bool, current: Choice }

// The first six are within 2% of 100 A.
const logged_milliamps: List<Int> = [100_000, 98_000, 102_000, 100_000, 99_000, 101_000, 97_999, 0]

fn LoggedRow.pause(self) -> Int {
  if @may_have_gap { @row.pause } else { min(@row.pause, 60) }
}

fn LoggedRow.is_at_load(self) -> Bool { 98_000 <= logged_milliamps[@current] <= 102_000 }

// `order` has the names of the columns after `temperature_c`. Row i is on line i + 2.
fn as_logged_csv(rows: [LoggedRow], order: [Text], sign: Int) -> Text {
  var text = "time,temperature_c,{order.join(",")}\n", at = Moment.epoch()
  for logged in rows {
    at += Duration.from_seconds(logged.pause())
    cells = order.map(name => match name {
      "amps" => "{Amps.units(sign * 1_000 * logged_milliamps[logged.current])}"
      "J0" => "1.{logged.row.readings(2)[0] - 1_000}"
      "J1" => "1.{logged.row.readings(2)[1] - 1_000}"
      else => "0.5"
    })

    text.add("{at},{logged.row.degrees},{cells.join(",")}\n")
  }

  text
}

fn each_logged_climate(drawn: [LoggedRow]) -> List<LoggedRow> {
  rows = each_climate(drawn.map(logged => logged.row))
  List.filled_by(drawn.size, i => LoggedRow { ..drawn[i], row: rows[i] })
}

fn each_order() -> List<Text> {
  each("amps,J0,J1,note", "note,J0,amps,J1", "J0,note,J1,amps").split(',').map(name => Text(name))
}

fn grade_at_load(bytes: [u8], rate: RateMinutes, sign: Int, end_volts: EndVolts = 1.75) -> Report {
  load = Load { amps: if sign > 0 { 100 } else { -100 }, column: "amps" }
  grade_bytes(bytes, rate_minutes: rate, ignored: ["note"], load: load, end_volts: end_volts)
}

// README.md's rules for a load, done the slow way. Returns the rows of the start and the end.
fn modeled_span(rows: [LoggedRow], rate: Int, sign: Int, end_volts: EndVolts) -> (Int, Int) {
  first = rows.find_where(logged => logged.is_at_load()) else rows.size
  low = rows.find_where(logged => modeled_low(logged.row.readings(2), end_volts)) else rows.size
  off_load =
    first + (rows[first..].find_where(logged => not logged.is_at_load()) else rows.size - first)
  last_read = min(min(low, off_load), rows.size - 1)
  for at in 0..=last_read {
    if at > 0 and rows[at].pause() > 60 { fail Refusal { line: at + 2, reason: :gap } }
    if at == first and modeled_per_cell(rows[at].row.readings(2), end_volts) {
      fail Refusal { line: at + 2, reason: :implausible_end_volts }
    }

    is_second = at == first + 1 and (at == low or rows[at].is_at_load())
    if is_second and (rows[at].row.degrees - rows[first].row.degrees).abs() > 10 {
      fail Refusal { line: at + 2, reason: modeled_jump(rows[first].row, rows[at].row) }
    }
  }

  if low < first or first == rows.size { fail Refusal { line: last_read + 2, reason: :no_load } }

  is_stopped = low != last_read
  end = if is_stopped { off_load - 1 } else { low }
  seconds = rows[first + 1..end + 1].sum(logged => logged.pause())
  tenths = modeled_tenths(seconds, rate, rows[first].row.degrees)
  if tenths > 2_000 {
    fail Refusal { line: end + 2, reason: :implausible_capacity(Percent.units(tenths)) }
  }

  if is_stopped and tenths < 900 {
    if off_load == rows.size { fail Refusal { line: last_read + 2, reason: :no_end } }
    current = Amps.units(sign * 1_000 * logged_milliamps[rows[off_load].current])
    fail Refusal { line: last_read + 2, reason: :load_not_held(current) }
  }

  // Every step here is over 2% of the rate.
  if not is_stopped and end > first {
    earlier = modeled_tenths(seconds - rows[end].pause(), rate, rows[first].row.degrees)
    if modeled_grade(earlier) != modeled_grade(tenths) {
      fail Refusal { line: end + 2, reason: :too_coarse }
    }
  }

  (first, end)
}

test "grading with a load matches a plain model" (drawn: List<LoggedRow>, is_negative: Bool) {
  rows = each_logged_climate(drawn)
  (rate, sign) = (each(1, 2, 4), if is_negative { -1 } else { 1 })
  text = as_logged_csv(rows, each_order(), sign)
  end_volts = each_end_volts()
  (first, end) = modeled_span(rows, rate, sign, end_volts) catch modeled {
    _ = grade_at_load(text, rate, sign, end_volts) catch Refusal(refusal) {
      expect refusal == modeled
      return
    }

    panic("it should be refused as {modeled.reason}")
  }

  report = grade_at_load(text, rate, sign, end_volts)
  seconds = rows[first + 1..end + 1].sum(logged => logged.pause())
  tenths = modeled_tenths(seconds, rate, rows[first].row.degrees)
  expect report.outcome.corrected.units == tenths and report.outcome.grade == modeled_grade(tenths)
  expect report.outcome.delivered.units == modeled_tenths(seconds, rate, 25)
  expect report.outcome.temperature.units == rows[first].row.degrees * 1_000_000
  expect report.outcome.started_at.seconds() == rows[..first + 1].sum(logged => logged.pause())
  expect report.outcome.ended_at.seconds() == report.outcome.started_at.seconds() + seconds

  at_end = rows[end].row.readings(2)
  expect report.outcome.stopped == not modeled_low(at_end, end_volts)
  expect (report.end_line, report.jar_count) == (end + 2, 2)
  expect report.jars_below_end == at_end.count(millivolts => modeled_low([millivolts], end_volts))
  expect report.weakest == modeled_weakest(at_end)
}

type FewLoggedRows = List<LoggedRow> where it.size <= 4

test "a cut can stop a test that has a load, but never makes a jar look low" (
  drawn: FewLoggedRows,
) {
  bytes = as_logged_csv(each_logged_climate(drawn), each_order(), 1).into_bytes()
  for size in 0..bytes.size {
    report = grade_at_load(bytes[..size], 2, 1) catch Refusal(_) { continue }
    expect report.outcome.stopped or report == grade_at_load(bytes, 2, 1)
  }
}

test "no bytes after the sample that stops a test change the result" (tail: List<u8>) {
  stopped = """
    time,temperature_c,amps,J1,note
    2027-01-05T09:00:00Z,25,100,2.1,
    2027-01-05T09:01:00Z,25,100,1.9,
    2027-01-05T09:02:00Z,25,0,2.0,

    """

  expect grade_at_load(concat([stopped, tail]), 1, 1) == grade_at_load(stopped, 1, 1)
}
