// Why a recording can't be graded, and how that's put to whoever sent it.
import json { Json }
import ./capacity { Celsius, Percent }
import ./load { Amps }

// Lines are counted from 1.
pub data Refusal { line: Int, reason: Reason }

// Each case is one of the API's codes, and holds whatever its message has to say.
pub type Reason =
  | bad_csv
  | too_long
  | bad_header(HeaderFault)
  | bad_jar_name
  | no_such_column(name: Text)
  | wrong_jar_count(found: Int, declared: Int)
  | wrong_width
  | bad_time
  | bad_temperature
  | bad_voltage
  | bad_current
  | cut_off(Reading)
  | out_of_order
  | gap
  | implausible_end_volts
  | temperature_jump(first: Celsius, second: Celsius)
  | no_load
  | load_not_held(current: Amps)
  | no_end
  | implausible_capacity(corrected: Percent)
  | too_coarse

pub table HeaderFault | remark: Str {
  malformed           | ""
  no_jar_left         | ". The form leaves it with no jar"
}

pub table Reading | subject: Str {
  voltage         | "its last voltage"
  current         | "its current"
}

// This has the same members as the JSON of any other error.
pub data RefusalView is Json { error: Text, message: Text }

// The message may quote the form, so it's for the sender and not for a log.
pub fn Refusal.view(self) -> RefusalView {
  RefusalView { error: @reason.name, message: "line {@line}: {@reason.message()}" }
}

fn Reason.message(self) -> Text {
  match self {
    :bad_csv => "it isn't a row of CSV in UTF-8"
    :too_long => "it's over 256 KiB, or has more than 1,000 jars"
    :bad_header(fault) =>
      "the header must be time, temperature_c, and then a column for each jar{fault.remark}"
    :bad_jar_name => "each jar needs a name of its own, of 1 to 100 bytes"
    :no_such_column(name) => "the header has no column after temperature_c with this name: {name}"
    :wrong_jar_count(found, declared) => "the header must have just one column for each jar. "
      + "It has {found}, and the form says {declared}"
    :wrong_width => "it doesn't have one cell for each column"
    :bad_time => "the time must be like 2027-01-05T09:00:00Z, with a zone"
    :bad_temperature => "the temperature must be -40 to 60 °C, with at most six decimal places"
    :bad_voltage => "each voltage must be a number with at most six decimal places"
    :bad_current => "the current must be a number with at most six decimal places"
    :cut_off(reading) =>
      "{reading.subject} looks cut off. If it's whole, add a line ending after it"
    :out_of_order => "its time isn't later than the previous sample's"
    :gap => "the time since the previous sample is longer than the declared interval"
    :implausible_end_volts =>
      "the end voltage is per jar, not per cell, and every jar is over twice it"
    :temperature_jump(first, second) =>
      "the temperature changes by over 10 °C between the test's first two samples, "
        + "from {first} °C to {second} °C"
    :no_load => "no sample is within 2% of the load before a jar is low or the file ends"
    :load_not_held(current) =>
      "the load wasn't held long enough for a grade. The current here is {current} A"
    :no_end => "the recording stops before any jar is below the end voltage"
    :implausible_capacity(corrected) =>
      "the rate is in minutes, and this one gives an implausible capacity of {corrected}%"
    :too_coarse => "the grade is in doubt, so samples near the end must be closer together"
  }
}
