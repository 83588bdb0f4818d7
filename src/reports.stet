// What grading found, as it's saved with a test.
import server/store
import ./capacity
import ./columns { Columns }
import ./discharge { has_low_jar, Outcome, Sample, Setup }
import ./jars { Jar }

// `end_line` is where the last sample that counts is in the file, and `weakest` is as of then.
// `ignored_columns` is in the header's order.
pub type Report {
  pub readonly outcome: Outcome,
  pub readonly end_line: Int,
  pub readonly jar_count: Int,
  pub readonly jars_below_end: Int,
  pub readonly weakest: List<Jar>,
  pub readonly ignored_columns: List<Text> = [],
}

pub Report is store.Row, Equal

// Whether the capacities follow from the report's times and temperature at this rate, and its
// weakest jar is below this end voltage unless it was stopped, which takes a load.
pub spec fn agrees_with(report: Report, setup: Setup) -> Bool {
  outcome = report.outcome
  lasted = outcome.ended_at.micros() - outcome.started_at.micros()
  capacity.is_rounded_down(outcome.delivered, lasted, setup.rate_minutes, 25)
    and capacity.is_rounded_down(outcome.corrected, lasted, setup.rate_minutes, outcome.temperature)
    and report.weakest.size > 0
    and (report.weakest[0].volts < setup.end_volts) == not outcome.stopped
    and (setup.load is not none or not outcome.stopped)
}

spec fn jars_in(sample: Sample, names: [Text]) -> [Jar] {
  range_list(0, min(names.size, sample.volts.size))
    .map(i => Jar { name: names[i], volts: sample.volts[i] })
}

// Whether the report counts and ranks the jars as they were in `end`.
pub spec fn has_jars_of(report: Report, setup: Setup, columns: Columns, end: Sample) -> Bool {
  report.jar_count == columns.jars.size == end.volts.size
    and report.ignored_columns == columns.ignored
    and report.jars_below_end == end.volts.count(volts => volts < setup.end_volts)
    and jars.are_weakest(report.weakest, jars_in(end, columns.jar_names()))
}

pub fn Report.new(
  setup: Setup,
  outcome: Outcome,
  end_line: Int,
  columns: Columns,
  end: Sample,
) -> Report {
  require columns.jars.size == end.volts.size
  claim result.outcome == outcome and has_jars_of(result, setup, columns, end)
  claim result.weakest.size > 0
    and (result.weakest[0].volts < setup.end_volts) == has_low_jar(end, setup)

  names = columns.jar_names()
  at_end = List.filled_by(names.size, i => Jar { name: names[i], volts: end.volts[i] })
  Report {
    outcome,
    end_line,
    jar_count: names.size,
    jars_below_end: end.volts.count(volts => volts < setup.end_volts),
    weakest: jars.weakest(at_end),
    ignored_columns: columns.ignored,
  }
}
