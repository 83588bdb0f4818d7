// The recordings that scenes upload.
import ./logs { each_minute_to, Log }

// The last sample is 162 s in, which is 90% of 3 minutes.
pub const passing = """
  time,temperature_c,J1,J2,J3,J4
  2027-01-05T09:00:00Z,25,2.10,2.10,2.10,2.10
  2027-01-05T09:01:00Z,25,2.00,1.95,2.00,1.98
  2027-01-05T09:02:00Z,25,1.95,1.85,1.96,1.90
  2027-01-05T09:02:40Z,25,1.91,1.76,1.92,1.81
  2027-01-05T09:02:42Z,25,1.90,1.74,1.91,1.80

  """

pub fn run_in(year: Int) -> Text { passing.replace("2027", "{year}") }

// No two of this test's figures are equal, so none can be shown in another's place. It ends with
// four jars below the end voltage, and J1 exactly at it.
pub const cold_and_worn = """
  time,temperature_c,J1,J2,J3,J4,J5,J6
  2027-01-05T09:00:00Z,14.5,2.10,2.01,2.02,2.10,2.10,2.03
  2027-01-05T09:01:00Z,16,2.00,1.95,2.00,1.98,1.97,1.96
  2027-01-05T09:02:00Z,17,1.80,1.85,1.81,1.90,1.88,1.89
  2027-01-05T09:02:18Z,18,1.76,1.77,1.89,1.78,1.79,1.80
  2027-01-05T09:02:20Z,18,1.75,1.74,1.90,1.62,1.73,1.70
  2027-01-05T09:02:30Z,19,1.10,1.20,1.30,1.40,1.50,1.60

  """

pub const one_sample = "time,temperature_c,amps,J1,J2\n2027-01-05T09:00:00Z,25,100,2.00,1.70\n"

// A string that carries 100 A until minute 170, which passes the 3-hour rate at 94.4%.
pub fn sound_at_load() -> Log { each_minute_to(170).with_amps("100") }

// At the 3-hour rate, this passes at 94.4%. It has a note before the jars, and an empty total
// after.
pub fn with_note_and_total() -> Log {
  each_minute_to(170).with_column("note", "ok", before: "J1").with_column("total", "")
}

// The string is on float at 30 °C until minute 15, and then carries 100 A until minute 167.
pub fn after_float() -> Log {
  each_minute_to(167)
    .with_amps("100")
    .with_cells("amps", "0", until: 15)
    .with_cells("temperature_c", "30", until: 15)
}

// The load of 100 A is taken off at minute 163, and no jar is ever low. The last line isn't a
// sample.
pub fn stopped_on_time(amps_at_162: Str = "100") -> Text {
  log = each_minute_to(163)
    .with_no_low_jar()
    .with_amps("100")
    .with_cell(162, "amps", amps_at_162)
    .with_cell(162, "J2", "1.80")
    .with_cell(163, "amps", "0")
    .with_cell(163, "J1", "1.76")

  log.csv() + "unhooked\n"
}
