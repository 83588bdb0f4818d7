// How the time that a string lasted becomes a capacity and a grade.
//
//     capacity = lasted / rated time / (1 + 0.006 × (temperature − 25 °C))
//
// That's worked out exactly, and then rounded down to a tenth of a percent.

// The time for which the string is rated to carry the test's load.
pub type RateMinutes = Int where 1 <= it <= 100_000

pub type Degrees = Decimal(6)

// No battery room is outside this range, so a reading that is comes from a failed sensor, or is in
// Fahrenheit.
pub type Celsius = Degrees where -40 <= it <= 60

pub type Percent = Decimal(1)
pub type Grade = replace | watch | pass

// No string delivers more than this, so a test that does was given the wrong rate.
pub const max_plausible: Percent = 200

const reference_temperature: Celsius = 25

const micros_per_minute = 60_000_000
const tenths_in_whole = 1_000
const billion = 1_000_000_000

// The share of its capacity that a string delivers at this temperature, in billionths. A Celsius
// counts millionths of a degree, and each of those adds 6 billionths.
fn temperature_factor(temperature: Celsius) -> Int {
  billion + 6 * (temperature.units - reference_temperature.units)
}

// Whether `capacity` is the formula's exact value, rounded down. This is the formula multiplied
// out, so that it has no division to round.
pub spec fn is_rounded_down(
  capacity: Percent,
  lasted_micros: Int,
  rate: Int,
  degrees: Celsius,
) -> Bool {
  expected = rate * 60_000_000 * (850_000_000 + 6 * degrees.units)
  capacity.units * expected <= lasted_micros * 1_000_000_000_000 < (capacity.units + 1) * expected
}

// Whether the formula's exact value is at least this many tenths of a percent.
pub spec fn reaches(tenths: Int, lasted_micros: Int, rate: Int, degrees: Celsius) -> Bool {
  tenths * (rate * 60_000_000 * (850_000_000 + 6 * degrees.units))
    <= lasted_micros * 1_000_000_000_000
}

pub fn corrected(lasted: Duration, rate: RateMinutes, temperature: Celsius) -> Percent {
  require lasted >= 0s
  claim is_rounded_down(result, lasted.micros(), rate, temperature)
  claim never panics

  numerator = i128(lasted.micros()) * tenths_in_whole * billion
  denominator = i128(rate) * micros_per_minute * i128(temperature_factor(temperature))
  Percent.units(Int(numerator / denominator))
}

// The capacity before it's corrected.
pub fn delivered(lasted: Duration, rate: RateMinutes) -> Percent {
  require lasted >= 0s
  claim is_rounded_down(result, lasted.micros(), rate, 25)

  corrected(lasted, rate, reference_temperature)
}

// The longest step between samples that may decide a grade, which is 2% of the rated time.
pub fn longest_fine_step(rate: RateMinutes) -> Duration { 1m * rate / 50 }

pub fn grade(capacity: Percent) -> Grade {
  claim (result is :pass) == (capacity.units >= 900)
  claim (result is :replace) == (capacity.units < 800)

  if capacity >= 90 { :pass } else if capacity >= 80 { :watch } else { :replace }
}

// In a room at 25 °C or more, a string that fell short of 90% of its time by even a microsecond
// doesn't pass, and one that fell short of 80% is replaced.
pub proof fn a_short_test_is_never_flattered(lasted: Duration, rate: RateMinutes, room: Celsius) {
  require lasted >= 0s, room >= 25

  claim if lasted.micros() < rate * 54_000_000 { grade(corrected(lasted, rate, room)) is not :pass }
  claim if lasted.micros() < rate * 48_000_000 { grade(corrected(lasted, rate, room)) is :replace }
}

// In a room at 25 °C or less, a string that lasted for its whole time passes.
pub proof fn a_sound_string_is_never_condemned(lasted: Duration, rate: RateMinutes, room: Celsius) {
  require lasted.micros() >= rate * 60_000_000, room <= 25

  claim grade(corrected(lasted, rate, room)) is :pass
}

// In any room, a rate that's typed in hours is caught if the string lasted a twentieth of its time.
pub proof fn a_rate_in_hours_is_caught(lasted: Duration, hours: RateMinutes, room: Celsius) {
  require lasted.micros() * 20 >= hours * 3_600_000_000

  claim corrected(lasted, hours, room) > max_plausible
}

// A temperature that's within 10 °C of another never gives the opposite grade.
pub proof fn ten_degrees_move_a_grade_one_step(
  capacity: Percent,
  lasted_micros: Int,
  rate: RateMinutes,
  used: Celsius,
  other: Celsius,
) {
  require is_rounded_down(capacity, lasted_micros, rate, used)
  require (other.units - used.units).abs() <= 10_000_000

  claim if grade(capacity) is :pass { reaches(800, lasted_micros, rate, other) }
  claim if grade(capacity) is :replace { not reaches(900, lasted_micros, rate, other) }
}
