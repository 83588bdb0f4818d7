import ./capacity { Grade }

const two_minute_rate = Setup { rate_minutes: 2, end_volts: 1.75, interval_seconds: 60 }
const header = "time,temperature_c,A,B\n"
const start = header + "2027-01-05T09:00:00Z,25,2.1,2.1\n"
const whole = start + "2027-01-05T09:01:00Z,25,2.0,1.9\n2027-01-05T09:01:45Z,26,1.9,1.7\n"

fn grade_bytes(bytes: [u8], chunk_size: Size = 4_096) -> Report {
  var at: Size = 0
  grade(two_minute_rate, () => {
    if at == bytes.size { return none }
    chunk = bytes[at..].first_items(chunk_size)
    at += chunk.size
    copy chunk
  })
}

fn refusal_of(bytes: [u8]) -> Refusal? {
  _ = grade_bytes(bytes) catch Refusal(refusal) { return refusal }
  none
}

test "a recording is graded, however it's split into chunks" {
  report = grade_bytes(whole, each(1, 7, 4_096))
  expect report.outcome is Outcome { corrected: 87.5, grade: :watch, .. }
  expect report.outcome.ended_at == time.parse("2027-01-05T09:01:45Z")
  expect (report.end_line, report.jar_count, report.jars_below_end) == (4, 2, 1)
  expect report.weakest == [Jar { name: "B", volts: 1.7 }, Jar { name: "A", volts: 1.9 }]
}

test "the usual variations of CSV are read alike" {
  variation = each(
    whole.replace("\n", "\r\n"),
    whole.replace(",", " , "),
    whole.replace("time,temperature_c,A", `"Time",Temperature_C,"A"`),
    whole.replace("09:01:00Z", "10:01:00+01:00"),
    "\u{feff}" + whole + "\n",
    Text(whole.trim()),
  )

  expect grade_bytes(variation) == grade_bytes(whole)
}

test "no bytes after the end change the result" (tail: List<u8>) {
  expect grade_bytes(concat([whole, tail])) == grade_bytes(whole)
}

test "a bad header is refused" {
  (text, reason) = each(
    ("", Reason.bad_header),
    ("time,temperature_c\n", :bad_header),
    ("time,temperature_f,A\n", :bad_header),
    ("time;temperature_c;A\n", :bad_header),
    ("time,temperature_c,A,\n", :bad_jar_name),
    ("time,temperature_c,A, A\n", :bad_jar_name),
    ("time,temperature_c,{"A".repeat(101)}\n", :bad_jar_name),
    ("time,temperature_c{",A".repeat(1_001)}\n", :too_long),
    (header, Reason.no_end),
  )

  expect refusal_of(text) == Refusal { line: 1, reason }
}

test "a bad sample before the end is refused, with its line" {
  (line, reason) = each(
    ("2027-01-05T09:01:00.000001Z,25,2,1.7", Reason.gap),
    ("9999-12-31T23:59:59Z,25,2,2", :gap),
    ("2027-01-05T09:00:00Z,25,2,2", :out_of_order),
    ("2027-01-05T09:01:00,25,2,2", :bad_time),
    ("2027-01-05T09:01:00Z,77,2,2", :bad_temperature),
    ("2027-01-05T09:01:00Z,25,,1.7", :bad_voltage),
    ("2027-01-05T09:01:00Z,25,NaN,2", :bad_voltage),
    ("2027-01-05T09:01:00Z,25,2,1.7499999", :bad_voltage),
    ("2027-01-05T09:01:00Z,25,1.7", :wrong_width),
    ("2027-01-05T09:01:00Z,25,2,2,1.7", :wrong_width),
    ("2027-01-05T09:01:00Z,25,\"2,2", :bad_csv),
    ("2".repeat(300_000), Reason.too_long),
    ("2027-01-05T09:01:00Z,25,1.75,1.75", :no_end),
  )

  expect refusal_of("{start}{line}\n") == Refusal { line: 3, reason }
}

// One row of a generated recording. A pause of 61 s is a gap, and 1,749 mV ends the test.
type Pause = Int where 55 <= it <= 61
type Millivolts = Int where 1_749 <= it <= 1_756
type WholeDegrees = Int where -40 <= it <= 60
data Row { pause: Pause, degrees: WholeDegrees, millivolts: [Millivolts; 2] }

// SPEC.md and README.md, done the slow way: the capacity in tenths, or none if it's refused.
fn modeled_tenths(rows: [Row], rate_minutes: Int) -> Int? {
  end = try rows.find_where(row => row.millivolts.any(millivolts => millivolts < 1_750))
  pauses = rows[1..end + 1].map(row => Int(row.pause))
  if pauses.any(pause => pause > 60) { return none }

  expected_ms = rate_minutes * 60 * (1_000 + 6 * (rows[0].degrees - 25))
  var tenths = 0
  while (tenths + 1) * expected_ms <= pauses.sum() * 1_000 * 1_000 { tenths += 1 }
  tenths
}

test "grading matches a plain model" (rows: List<Row>) {
  var text = Text(header), at = Moment.epoch()
  for row in rows {
    at += Duration.from_seconds(row.pause)
    text.add("{at},{row.degrees},1.{row.millivolts[0] - 1_000},1.{row.millivolts[1] - 1_000}\n")
  }

  tenths = modeled_tenths(rows, 2) else {
    expect refusal_of(text)?.reason is some(:gap | :no_end)
    return
  }

  outcome = grade_bytes(text).outcome
  expect outcome.corrected.units == tenths
  expect outcome.grade
    == if tenths < 800 { Grade.replace } else if tenths < 900 { :watch } else { :pass }
}

test "a damaged recording is graded or refused, and never panics" (at: u8, byte: u8) {
  var bytes = copy whole.bytes
  bytes[Int(at) % bytes.size] = byte
  _ = refusal_of(bytes)
}
