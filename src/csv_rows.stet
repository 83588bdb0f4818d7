// Reads a recording's CSV a line at a time, first as a header and then as samples:
//
//     time,temperature_c,J1,J2
//     2027-01-05T09:00:00Z,21.5,2.08,2.07
import csv
import error
import streams
import time
import ./capacity { Celsius, Degrees }
import ./columns { Columns }
import ./discharge { Sample, Volts }
import ./load { Amps }
import ./names { trim }
import ./refusals { Reading, Reason, Refusal }

const leading_columns: List<Text> = ["time", "temperature_c"]

// These two cover every column after the leading ones, whether it's a jar, the load or ignored.
pub const max_named_columns = 1_000
const max_column_name_bytes = 100

const max_line_bytes = 256 << 10

// `most_places` is the most decimal places that the last column has had in a sample so far.
pub type Rows { lines: streams.LineReader, parser: csv.LineReader, most_places: Int? = none }

pub fn Rows.new() -> Rows {
  Rows {
    lines: streams.LineReader.new_fail_fast(max_line_bytes),
    parser: csv.line_reader_with(csv.Options {
      max_cells: leading_columns.size + max_named_columns,
    }),
  }
}

// The line that `next` moved to, or the file's last once it has run out.
pub fn Rows.line(self) -> Int { @lines.number }

pub fn Rows.refusal(self, take reason: Reason) -> Refusal { Refusal { line: @line(), reason } }

// Moves to the next line that isn't blank, or returns false if there's none.
pub fn Rows.next(edit self, source: fn() -> List<u8>? fails error.Error) -> Bool {
  // It never passes over a row, or a line that isn't CSV.
  claim before csv.LineReader.add_line {
    every csv.LineReader.add_line returned earlier { earlier is :need_input }
  }

  claim if succeeds {
    result == (csv.LineReader.add_line returned :row)
      and csv.LineReader.add_line never returned :invalid(_)
  }

  loop {
    has_line = @lines.next(() => source()) catch streams.LineTooLong(long) {
      fail Refusal { line: long.number, reason: :too_long }
    }

    if not has_line { return false }
    if is_blank(@lines.line()) { continue }
    match @parser.add_line(@lines.line_with_ending()) {
      :row => return true
      :need_input => if @parser.is_mid_row() { fail @refusal(:bad_csv) }
      :invalid(:too_many_cells) => fail @refusal(:too_long)
      :invalid(_) => fail @refusal(:bad_csv)
    }
  }
}

// A file's first line may begin with a byte-order mark.
fn is_blank(line: [u8]) -> Bool { (line.strip_prefix("\u{feff}") else line).trim().is_empty() }

pub fn Rows.read_header(
  edit self,
  load_column: Str?,
  ignored: [Text],
  source: fn() -> List<u8>? fails error.Error,
) -> Columns {
  claim if succeeds {
    any Columns.new returned columns { columns == result }
  }

  if not @next(source) { fail Refusal { line: 1, reason: :bad_header(:malformed) } }
  cells = @parser.row.map(cell => Text(trim(cell)))
  leading = cells.first_items(leading_columns.size).map(cell => cell.lower_ascii())
  if leading != leading_columns or cells.size == leading.size {
    fail @refusal(:bad_header(:malformed))
  }

  names = copy cells[leading.size..]
  all_fit = names.all(name => 1 <= name.size <= max_column_name_bytes)
  if not all_fit or Set.of(names).size != names.size { fail @refusal(:bad_jar_name) }

  Columns(names, load_column, ignored) catch reason { fail @refusal(reason) }
}

// Reads the row that `next` moved to.
pub fn Rows.sample(edit self, columns: Columns) -> Sample {
  // Each reading comes from its own column of the row.
  claim if succeeds {
    row = @parser.row
    row.size == 2 + columns.names.size
      and result.volts.size == columns.jars.size
      and time.parse(row[0].trim()) == result.at
      and Degrees.read(row[1].trim()) == result.temperature
      and every i, at in columns.jars { Volts.read(row[2 + at].trim()) == result.volts[i] }
      and result.current
        == (if columns.load is some(at) { Amps.read(row[2 + at].trim()) } else { none })
  }

  cells = @parser.row
  if cells.size != leading_columns.size + columns.names.size { fail @refusal(:wrong_width) }

  at = time.parse(cells[0].trim()) else fail @refusal(:bad_time)
  degrees = Degrees.read(cells[1].trim()) else fail @refusal(:bad_temperature)
  temperature = Celsius.of(degrees) else fail @refusal(:bad_temperature)
  readings = cells[leading_columns.size..]
  volts = columns.jars.map(jar => Volts.read(readings[jar].trim()) else fail @refusal(:bad_voltage))

  var current: Amps? = none
  if columns.load is some(load) {
    current = Amps.read(readings[load].trim()) else fail @refusal(:bad_current)
  }

  if not columns.is_last_ignored() {
    last: Reading = if columns.is_load_last() { :current } else { :voltage }
    @check_not_cut(decimal_places(cells[cells.size - 1].trim()), last)
  }

  Sample { at, temperature, volts, current }
}

// A file that's cut off in its last cell can leave a number, such as 1 for 1.95, which would end
// the test on a sound jar. But a whole file may lack its last line ending too. So without one, the
// last reading has to be written as fully as that column's earlier ones.
fn Rows.check_not_cut(edit self, places: Int, last: Reading) {
  is_whole =
    @lines.line_with_ending().ends_with("\n") or (@most_places is some(most) and places >= most)
  if not is_whole { fail @refusal(:cut_off(last)) }
  @most_places = max(places, @most_places else 0)
}

fn decimal_places(number: Str) -> Int { number.cut('.').1?.size else 0 }
