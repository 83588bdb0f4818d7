// Builds a logger's file for a scene. Start with `sampled_at` or `each_minute_to`, change the cells
// that the scene is about, and finish with `csv`. Sample n, counting from 0, is on line n + 2.
import time

pub type Log { columns: List<Text>, samples: List<List<Text>> }

// Two jars at 25 °C, sampled at these seconds after 2027-01-05T09:00:00Z, or some days later. Both
// read 2.00 V until the last sample, in which J2 reads 1.70.
pub fn sampled_at(seconds: [Int], days_later: Int = 0) -> Log {
  start = time.parse("2027-01-05T09:00:00Z") else panic("it's a time")
  samples = seconds.map(second => {
    at = start + 24h * days_later + 1s * second
    cells: List<Text> = [at.text().replace(".000Z", "Z"), "25", "2.00", "2.00"]
    cells
  })

  Log { columns: ["time", "temperature_c", "J1", "J2"], samples }.with_cell(
    seconds.size - 1,
    "J2",
    "1.70",
  )
}

pub fn each_minute_to(last: Size, days_later: Int = 0) -> Log {
  sampled_at(List.filled_by(last + 1, minute => 60 * minute), days_later)
}

fn Log.position_of(self, column: Str) -> Size {
  @columns.find(column) else panic("the log has no such column")
}

// Adds a column that has the same cell in every sample. It goes last, unless `before` names
// another.
pub fn Log.with_column(take self, column: Str, cell: Str, before: Str? = none) -> Log {
  at = if before is some(next) { @position_of(next) } else { @columns.size }
  @columns.insert(at, column)
  for edit sample in @samples { sample.insert(at, cell) }
  self
}

// Adds a column `amps` before the jars.
pub fn Log.with_amps(take self, amps: Str) -> Log { @with_column("amps", amps, before: "J1") }

// Changes a column in every sample, or in those from `from` up to but not including `until`.
pub fn Log.with_cells(take self, column: Str, cell: Str, from: Int = 0, until: Int? = none) -> Log {
  at = @position_of(column)
  for sample in from..(until else @samples.size) { @samples[sample][at] = cell }
  self
}

pub fn Log.with_cell(take self, sample: Int, column: Str, cell: Str) -> Log {
  @with_cells(column, cell, from: sample, until: sample + 1)
}

pub fn Log.at_degrees(take self, degrees: Str) -> Log { @with_cells("temperature_c", degrees) }

pub fn Log.with_no_low_jar(take self) -> Log { @with_cells("J2", "2.00") }

pub fn Log.without_sample(take self, sample: Int) -> Log {
  _ = @samples.remove(sample)
  self
}

pub fn Log.csv(self) -> Text {
  ([@columns] + @samples).map(cells => "{cells.join(",")}\n").join("")
}
