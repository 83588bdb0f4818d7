// A test as clients see it.
import json { Json }
import ./capacity { Degrees, Grade, Percent }
import ./discharge { Seconds, Volts }
import ./load { Amps }
import ./state { Test }

pub data JarView { name: Text, volts: Volts }

// `end_line` is the line of the last sample that counts.
pub data RecordingView { url: Text, bytes: Int, sha256: Text, end_line: Int }

pub data TestView {
  id: Text,
  string: Text,
  grade: Grade,
  corrected_percent: Percent,
  delivered_percent: Percent,
  temperature_c: Degrees,
  started_at: Moment,
  ended_at: Moment,
  rate_minutes: Int,
  end_volts: Volts,
  interval_seconds: Seconds,
  jar_count: Int,
  jars_below_end: Int,
  weakest_jars: List<JarView>,
  uploaded_by: Text,
  uploaded_at: Moment,
  recording: RecordingView,
  stopped: Bool,
  load_amps: Amps?,
  load_column: Text?,
  ignore_columns: List<Text>,
}

pub TestView is Json { writes_null = true }

pub fn of_test(site: Str, id: Str, test: Test) -> TestView {
  outcome = test.report.outcome
  TestView {
    id,
    string: test.string,
    grade: outcome.grade,
    corrected_percent: outcome.corrected,
    delivered_percent: outcome.delivered,
    temperature_c: outcome.temperature,
    started_at: outcome.started_at,
    ended_at: outcome.ended_at,
    rate_minutes: test.setup.rate_minutes,
    end_volts: test.setup.end_volts,
    interval_seconds: test.setup.interval_seconds,
    jar_count: test.report.jar_count,
    jars_below_end: test.report.jars_below_end,
    weakest_jars: test.report.weakest.map(jar => JarView { name: jar.name, volts: jar.volts }),
    uploaded_by: test.uploaded_by,
    uploaded_at: test.uploaded_at,
    recording: RecordingView {
      url: "/sites/{site}/tests/{id}/recording",
      bytes: test.recording.blob.size,
      sha256: test.recording.sha256,
      end_line: test.report.end_line,
    },
    stopped: outcome.stopped,
    load_amps: test.setup.load?.amps,
    load_column: test.setup.load?.column,
    ignore_columns: test.report.ignored_columns,
  }
}

// A number for people to read, such as 1.75 and not 1.750000.
pub fn short<D: Decimal>(number: D) -> Text { number.text().without_trailing_zeros() }
