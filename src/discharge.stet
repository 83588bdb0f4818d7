// Follows a discharge test one sample at a time, finds its end, and grades it.
import server/store
import ./capacity { Celsius, Degrees, Grade, Percent, RateMinutes }
import ./load { Amps, Load }
import ./refusals { Reason }

// A reading may be negative, since an exhausted jar can reverse.
pub type Volts = Decimal(6)
pub type EndVolts = Volts where 0 < it <= 100
pub type Seconds = Decimal(3)
pub type IntervalSeconds = Seconds where 0 < it <= 86_400

// The most that a test's first two temperatures may differ by, in °C.
const max_temperature_jump: Degrees = 10

// What the technician declares about a test.
pub data Setup {
  rate_minutes: RateMinutes,
  end_volts: EndVolts,
  interval_seconds: IntervalSeconds,
  load: Load? = none,
}

// `volts` has a reading for each jar. `current` is only read if there's a load.
pub data Sample { at: Moment, temperature: Celsius, volts: List<Volts>, current: Amps? = none }

pub spec fn has_low_jar(sample: Sample, setup: Setup) -> Bool {
  any volts in sample.volts { volts < setup.end_volts }
}

pub spec fn is_over_twice_end(sample: Sample, setup: Setup) -> Bool {
  every volts in sample.volts { volts.units > 2 * setup.end_volts.units }
}

pub spec fn temperature_jumps(earlier: Sample, later: Sample) -> Bool {
  (later.temperature.units - earlier.temperature.units).abs() > 10_000_000
}

pub spec fn follows(earlier: Sample, later: Sample, setup: Setup) -> Bool {
  0 < later.at.micros() - earlier.at.micros() <= setup.interval_seconds.units * 1_000
}

// Whether a test that ended at `samples[end]` would have a corrected capacity of this many tenths
// of a percent, or more.
spec fn reaches_by(samples: [Sample], end: Int, tenths: Int, setup: Setup) -> Bool {
  0 <= end < samples.size
    and capacity.reaches(
      tenths,
      samples[end].at.micros() - samples[0].at.micros(),
      setup.rate_minutes,
      samples[0].temperature,
    )
}

// Whether a test of these samples is over 200.0%, once it's rounded down.
pub spec fn is_implausible(samples: [Sample], setup: Setup) -> Bool {
  reaches_by(samples, samples.size - 1, 2_001, setup)
}

// Whether the last step is over 2% of the rated time, and takes the capacity up to 80% or 90%.
pub spec fn owes_grade_to_long_step(samples: [Sample], setup: Setup) -> Bool {
  end = samples.size - 1
  end > 0
    and (samples[end].at.micros() - samples[end - 1].at.micros()) * 100
      > 2 * setup.rate_minutes * 60_000_000
    and ((reaches_by(samples, end, 800, setup) and not reaches_by(samples, end - 1, 800, setup))
      or (reaches_by(samples, end, 900, setup) and not reaches_by(samples, end - 1, 900, setup)))
}

// Whether a test of these samples passes if it's stopped after the last.
pub spec fn may_stop(samples: [Sample], setup: Setup) -> Bool {
  setup.load is not none and reaches_by(samples, samples.size - 1, 900, setup)
}

// Whether every jar was seen to hold up at 88% of the rated time, or later.
pub spec fn held_up_late(samples: [Sample], setup: Setup) -> Bool {
  any i in 0..samples.size {
    not has_low_jar(samples[i], setup)
      and (samples[i].at.micros() - samples[0].at.micros()) * 100
        >= 88 * setup.rate_minutes * 60_000_000
  }
}

// Without a load, the whole recording is taken to be at load.
pub spec fn is_at_load(sample: Sample, setup: Setup) -> Bool {
  load = setup.load else return true
  sample.current is some(current)
    and 100 * (current.units - load.amps.units).abs() <= 2 * load.amps.units.abs()
}

pub fn Setup.sees_load(self, sample: Sample) -> Bool {
  claim result == is_at_load(sample, self)

  load = @load else return true
  sample.current is some(current) and load.is_met_by(current)
}

pub fn Setup.sees_low_jar(self, sample: Sample) -> Bool {
  claim result == has_low_jar(sample, self)

  sample.volts.any(volts => volts < @end_volts)
}

// A jar of several cells starts far above an end voltage that was meant for one cell.
pub fn Setup.sees_over_twice_end(self, sample: Sample) -> Bool {
  claim result == is_over_twice_end(sample, self)

  sample.volts.all(volts => volts.units > 2 * @end_volts.units)
}

pub fn Setup.check_step(self, earlier: Sample, later: Sample) {
  claim succeeds == follows(earlier, later, self)

  step = later.at - earlier.at
  if step <= 0s { fail Reason.out_of_order }
  if step > Duration.from_ms(@interval_seconds.units) { fail Reason.gap }
}

// `counted` is every sample that counts toward the result. `previous_at` is the time of the one
// before `latest`, or of the first if that's the only one. `off_load` is the sample that stopped
// the test, which doesn't count.
pub type Discharge {
  pub readonly setup: Setup,
  first: Sample,
  previous_at: Moment,
  pub readonly latest: Sample,
  pub readonly off_load: Sample? = none,
  pub readonly counted: ProofOnly<List<Sample>>,
}
  claim @counted.size > 0 and @counted[0] == @first and @counted[@counted.size - 1] == @latest
  claim @previous_at == @counted[max(@counted.size - 2, 0)].at
  claim @first.at <= @previous_at <= @latest.at
  claim (@previous_at == @first.at) == (@counted.size <= 2)

  // No sample counts after one that has a jar below the end voltage.
  claim every i in 0..@counted.size - 1 { not has_low_jar(@counted[i], @setup) }

  // There's no gap between the samples that count.
  claim every i in 1..@counted.size { follows(@counted[i - 1], @counted[i], @setup) }

  // Every sample that counts is at load, except a last one that has a low jar.
  claim is_at_load(@first, @setup)
  claim every sample in @counted { is_at_load(sample, @setup) or has_low_jar(sample, @setup) }

// `first` is the sample that starts the test.
pub fn Discharge.new(setup: Setup, first: Sample) -> Discharge {
  proved require is_at_load(first, setup)
  claim result.setup == setup and result.counted == [first] and result.off_load is none

  Discharge { setup, first, previous_at: first.at, latest: first, counted: proof_only([first]) }
}

pub fn Discharge.has_ended(self) -> Bool {
  claim result == (has_low_jar(@latest, @setup) or @off_load is not none)

  @setup.sees_low_jar(@latest) or @off_load is not none
}

// Counts the next sample, unless the test has already ended or this one stops it.
pub fn Discharge.add(edit self, take sample: Sample) {
  claim @setup == old @setup
  claim fails == (not (old self).has_ended() and not follows(old @latest, old sample, @setup))
  claim if fails or (old self).has_ended() {
    identical(self, old self)
  } else if is_at_load(old sample, @setup) or has_low_jar(old sample, @setup) {
    @counted == old @counted + [old sample] and @off_load is none
  } else {
    @counted == old @counted and @off_load == old sample
  }

  if @has_ended() { return }
  @setup.check_step(@latest, sample)
  if not @setup.sees_load(sample) and not @setup.sees_low_jar(sample) {
    @off_load = sample
    return
  }

  @counted = proof_only(@counted + [sample])
  @previous_at = @latest.at
  @latest = sample
}

// The correction rests on the first temperature alone, so the second has to bear it out. Returns
// whether the latest sample is the second, and doesn't.
pub fn Discharge.doubts_first_temperature(self) -> Bool {
  claim result == (@counted.size == 2 and temperature_jumps(@counted[0], @counted[1]))

  @is_at_second_sample() and (@latest.temperature - @first.temperature).abs() > max_temperature_jump
}

// No two samples have the same time. So the latest is the second if it isn't the first, and the one
// before it is.
fn Discharge.is_at_second_sample(self) -> Bool {
  claim result == (@counted.size == 2)

  @latest.at != @first.at and @previous_at == @first.at
}

// A jar may have failed at any time since the previous sample. Returns whether that step is long,
// and the grade depends on it.
pub fn Discharge.is_too_coarse(self) -> Bool {
  claim result == owes_grade_to_long_step(@counted, @setup)

  @latest.at - @previous_at > capacity.longest_fine_step(@setup.rate_minutes)
    and @grade_at(@previous_at) != @grade_at(@latest.at)
}

fn Discharge.grade_at(self, end: Moment) -> Grade {
  require end >= @first.at
  claim (result is :pass) == capacity.reaches(
    900,
    end.micros() - @first.at.micros(),
    @setup.rate_minutes,
    @first.temperature,
  )
  claim (result is not :replace) == capacity.reaches(
    800,
    end.micros() - @first.at.micros(),
    @setup.rate_minutes,
    @first.temperature,
  )

  capacity.grade(capacity.corrected(end - @first.at, @setup.rate_minutes, @first.temperature))
}

// `temperature` is the one that the capacity was corrected from. `stopped` means that the test
// ended with no low jar, so the string might have lasted longer.
pub type Outcome {
  pub readonly started_at: Moment,
  pub readonly ended_at: Moment,
  pub readonly temperature: Celsius,
  pub readonly delivered: Percent,
  pub readonly corrected: Percent,
  pub readonly grade: Grade,
  pub readonly stopped: Bool = false,
}
  // Every grade follows from its corrected capacity. The store also tests this of each one that it
  // reads, so new thresholds need a new version of this type.
  claim (@grade is :pass) == (@corrected.units >= 900)
  claim (@grade is :replace) == (@corrected.units < 800)

  // A stop can show that a string is sound, but never that it's worn.
  claim if @stopped { @grade is :pass }

pub Outcome is store.Row, Equal

// Whether this is the outcome of a test that ran from `first` to `end`.
pub spec fn is_outcome_of(outcome: Outcome, setup: Setup, first: Sample, end: Sample) -> Bool {
  lasted = end.at.micros() - first.at.micros()
  outcome.started_at == first.at
    and outcome.ended_at == end.at
    and outcome.temperature == first.temperature
    and capacity.is_rounded_down(outcome.delivered, lasted, setup.rate_minutes, 25)
    and capacity.is_rounded_down(outcome.corrected, lasted, setup.rate_minutes, first.temperature)
    and outcome.grade == capacity.grade(outcome.corrected)
    and outcome.stopped == not has_low_jar(end, setup)
}

// The outcome if no more samples count. Without a low jar, there's only one if the test has a load,
// and has already passed.
pub fn Discharge.outcome(self) -> Outcome? {
  claim (result is not none) == (has_low_jar(@latest, @setup) or may_stop(@counted, @setup))
  claim if result is some(outcome) { is_outcome_of(outcome, @setup, @first, @latest) }

  // These relate the outcome to the samples, for a caller that decides whether they support it.
  claim if result is some(outcome) {
    (outcome.corrected > 200) == is_implausible(@counted, @setup)
  }

  claim if result is some(outcome) and outcome.grade is :pass and outcome.temperature >= 25 {
    held_up_late(@counted, @setup)
      or (not outcome.stopped and owes_grade_to_long_step(@counted, @setup))
  }

  lasted = @latest.at - @first.at
  corrected = capacity.corrected(lasted, @setup.rate_minutes, @first.temperature)
  grade = capacity.grade(corrected)
  stopped = not @setup.sees_low_jar(@latest)
  if stopped and (@setup.load is none or grade is not :pass) { return none }

  Outcome {
    started_at: @first.at,
    ended_at: @latest.at,
    temperature: @first.temperature,
    delivered: capacity.delivered(lasted, @setup.rate_minutes),
    corrected,
    grade,
    stopped,
  }
}
