// Grades a logger's recording, which is read as far as the test's end.
import error
import ./capacity { Celsius }
import ./columns { Columns }
import ./csv_rows { max_named_columns, Rows }
import ./discharge {
  follows, has_low_jar, held_up_late, is_at_load, is_implausible, is_outcome_of, is_over_twice_end,
  may_stop, owes_grade_to_long_step, temperature_jumps, Discharge, Outcome, Sample, Setup,
}
import ./refusals { Refusal }
import ./reports { agrees_with, has_jars_of, Report }

part recording_terms

pub type JarCount = Int where 1 <= it <= max_named_columns

// Holds one line at a time, and reads no line after the one that ends or stops the test. So
// whatever a logger wrote while it was being unhooked can't get a recording refused.
pub fn grade(
  setup: Setup,
  declared_jars: JarCount?,
  ignored: [Text],
  source: fn() -> List<u8>? fails error.Error,
) -> Report {
  // A recording is refused exactly when a line that's read is unreadable, follows a gap or is out
  // of order, or the header has the wrong number of jars, or the test starts badly, or the samples
  // can't be graded.
  claim fails == (has_bad_line(setup, declared_jars) or not can_be_graded(counted(setup), setup))

  // It reads on until there's a bad line, the test is over or the file runs out, and no further.
  claim has_bad_line(setup, declared_jars) or is_over(samples_read(), setup) or ran_out()
  claim before Rows.next {
    not has_bad_line(setup, declared_jars) and not is_over(samples_read(), setup) and not ran_out()
  }

  // Every row that's read is the header or a sample.
  claim if succeeds {
    Rows.next.calls.size == 1 + samples_read().size + if ran_out() { 1 } else { 0 }
  }

  // The columns are the ones that the form asks for.
  claim before Columns.new(_, load_column, skipped) {
    load_column == setup.load?.column and skipped == ignored
  }

  // The time that's credited runs from the first sample that counts to the last, and the weakest
  // jars are the last one's lowest.
  claim if succeeds {
    counted(setup).last() is some(end)
      and is_outcome_of(result.outcome, setup, counted(setup)[0], end)
      and any Rows.read_header returned columns { has_jars_of(result, setup, columns, end) }
  }

  // This is the part of that which a saved test can be held to, without its samples.
  claim if succeeds { agrees_with(result, setup) }

  // No time is credited while the string was on float or at another load.
  claim if succeeds {
    every sample in samples_read() {
      if result.outcome.started_at <= sample.at < result.outcome.ended_at {
        is_at_load(sample, setup)
      }
    }
  }

  // Whatever end voltage is given, no time is credited after a jar has fallen to under half of what
  // the lowest one started at.
  claim if succeeds {
    every i in 0..counted(setup).size - 1 {
      every volts in counted(setup)[i].volts {
        any at_start in counted(setup)[0].volts { at_start.units <= 2 * volts.units }
      }
    }
  }

  // One reading never makes the difference between pass and replace: the second sample's
  // temperature wouldn't have given the opposite grade.
  claim if succeeds and counted(setup).size > 1 {
    bears_out(counted(setup)[1].temperature, result.outcome, setup)
  }

  // No capacity is over 200.0%. In a room at 25 °C or more, a string only passes if every jar was
  // seen to hold up at 88% of its time or later.
  claim if succeeds { result.outcome.corrected <= 200 }
  claim if succeeds and result.outcome.grade is :pass and result.outcome.temperature >= 25 {
    held_up_late(counted(setup), setup)
  }

  var rows = Rows()
  columns = rows.read_header(setup.load?.column, ignored, source)
  if declared_jars is some(count) and count != columns.jars.size {
    fail rows.refusal(:wrong_jar_count(columns.jars.size, count))
  }

  (discharge, end_line) = read_test(edit rows, setup, columns, source)
  outcome = supported_outcome(discharge, end_line, rows.line())
  proof one_reading_moves_a_grade_one_step(outcome, setup, discharge.counted)
  Report(setup, outcome, end_line, columns, discharge.latest)
}

// Reads samples until the test is over or the file runs out. Returns those that count, and the line
// of the last of them.
fn read_test(
  edit rows: Rows,
  setup: Setup,
  columns: Columns,
  source: fn() -> List<u8>? fails error.Error,
) -> (Discharge, Int) {
  claim has_bad_row(setup) or is_over(samples_read(), setup) or ran_out()
  claim if fails {
    has_bad_row(setup) or not can_be_graded(counted(setup), setup)
  }

  claim if succeeds {
    not has_bad_row(setup) and result.0.setup == setup and result.0.counted == counted(setup)
  }

  first = find_start(edit rows, setup, columns, source)
  if setup.sees_over_twice_end(first) { fail rows.refusal(:implausible_end_volts) }

  var discharge = Discharge(setup, first)
  var end_line = rows.line()
  while not discharge.has_ended() and rows.next(source) {
    invariant discharge.setup == setup and discharge.counted == counted(setup)
    invariant not starts_badly(discharge.counted, setup)
    invariant not has_bad_row(setup) and not ran_out()
    invariant is_over(samples_read(), setup) == discharge.has_ended()
    invariant samples_read().last() == (discharge.off_load else discharge.latest)
    invariant Rows.next.calls.size == samples_read().size
    invariant every sample in samples_read() {
      is_at_load(sample, setup)
        or sample.at < discharge.counted[0].at
        or (discharge.has_ended() and sample.at >= discharge.latest.at)
    }

    sample = rows.sample(columns)
    discharge.add(sample) catch reason { fail rows.refusal(reason) }
    if discharge.doubts_first_temperature() {
      prove starts_badly(discharge.counted, setup) and discharge.counted == counted(setup)
      fail rows.refusal(:temperature_jump(first.temperature, discharge.latest.temperature))
    }

    if discharge.off_load is none { end_line = rows.line() }
  }

  (discharge, end_line)
}

// Reads as far as the first sample that's at load, and returns it.
fn find_start(
  edit rows: Rows,
  setup: Setup,
  columns: Columns,
  source: fn() -> List<u8>? fails error.Error,
) -> Sample {
  var previous: Sample? = none
  while rows.next(source) {
    invariant previous == samples_read().last() and is_unbroken(samples_read(), setup)
    invariant every sample in samples_read() {
      not is_at_load(sample, setup)
        and not has_low_jar(sample, setup)
        and previous is some(latest)
        and sample.at <= latest.at
    }

    sample = rows.sample(columns)
    if previous is some(earlier) {
      setup.check_step(earlier, sample) catch reason { fail rows.refusal(reason) }
    }

    if setup.sees_load(sample) { return sample }
    if setup.sees_low_jar(sample) { fail rows.refusal(:no_load) }
    previous = sample
  }

  fail rows.refusal(if setup.load is none { :no_end } else { :no_load })
}

// Returns the outcome of a test that's over, or refuses one whose samples can't support a grade.
// `last_line` is the last that was read, which is after `end_line` if it stopped the test.
fn supported_outcome(discharge: Discharge, end_line: Int, last_line: Int) -> Outcome {
  claim succeeds == can_be_graded(discharge.counted, discharge.setup)

  outcome = discharge.outcome() else {
    current = discharge.off_load?.current else fail Refusal { line: last_line, reason: :no_end }
    fail Refusal { line: last_line, reason: :load_not_held(current) }
  }

  if outcome.corrected > capacity.max_plausible {
    fail Refusal { line: end_line, reason: :implausible_capacity(outcome.corrected) }
  }

  if not outcome.stopped and discharge.is_too_coarse() {
    fail Refusal { line: last_line, reason: :too_coarse }
  }

  outcome
}
