// The terms that recording.stet's claims are written in. None of this runs, and it's kept apart
// from the code that it checks, so that one slip can't change both.
part of recording

// The samples that `grade` has read so far, in order.
spec fn samples_read() -> [Sample] { Rows.sample.calls.filter_map(call => call.result) }

// Whether each sample follows the one before with no gap.
spec fn is_unbroken(samples: [Sample], setup: Setup) -> Bool {
  every i in 1..samples.size { follows(samples[i - 1], samples[i], setup) }
}

// Whether a jar has been low, or the load has dropped.
spec fn is_over(samples: [Sample], setup: Setup) -> Bool {
  (any sample in samples { has_low_jar(sample, setup) })
    or (any i in 1..samples.size {
      is_at_load(samples[i - 1], setup) and not is_at_load(samples[i], setup)
    })
}

// The samples that count. No line is read once the test `is_over`, so these are next to each other.
spec fn counted(setup: Setup) -> [Sample] {
  samples_read().filter(sample => is_at_load(sample, setup) or has_low_jar(sample, setup))
}

// Whether the samples that count start at load, and support a grade.
spec fn can_be_graded(samples: [Sample], setup: Setup) -> Bool {
  samples.size > 0
    and is_at_load(samples[0], setup)
    and not is_implausible(samples, setup)
    and if has_low_jar(samples[samples.size - 1], setup) {
      not owes_grade_to_long_step(samples, setup)
    } else {
      may_stop(samples, setup)
    }
}

spec fn was_unreadable() -> Bool {
  Rows.read_header failed _ or Rows.next failed _ or Rows.sample failed _
}

spec fn was_miscounted(declared_jars: JarCount?) -> Bool {
  declared_jars is some(count)
    and any Rows.read_header returned columns { columns.jars.size != count }
}

// Whether the samples that count begin in a way that no true test does.
spec fn starts_badly(samples: [Sample], setup: Setup) -> Bool {
  (samples.size > 0 and is_over_twice_end(samples[0], setup))
    or (samples.size > 1 and temperature_jumps(samples[0], samples[1]))
}

spec fn has_bad_row(setup: Setup) -> Bool {
  was_unreadable() or not is_unbroken(samples_read(), setup) or starts_badly(counted(setup), setup)
}

spec fn has_bad_line(setup: Setup, declared_jars: JarCount?) -> Bool {
  has_bad_row(setup) or was_miscounted(declared_jars)
}

spec fn ran_out() -> Bool { Rows.next returned false }

// Whether correcting from this temperature wouldn't have given the opposite grade.
spec fn bears_out(temperature: Celsius, outcome: Outcome, setup: Setup) -> Bool {
  lasted = outcome.ended_at.micros() - outcome.started_at.micros()
  match outcome.grade {
    :pass => capacity.reaches(800, lasted, setup.rate_minutes, temperature)
    :watch => true
    :replace => not capacity.reaches(900, lasted, setup.rate_minutes, temperature)
  }
}

proof fn one_reading_moves_a_grade_one_step(outcome: Outcome, setup: Setup, samples: [Sample]) {
  require samples.size > 0 and not starts_badly(samples, setup)
  require is_outcome_of(outcome, setup, samples[0], samples[samples.size - 1])

  claim if samples.size > 1 { bears_out(samples[1].temperature, outcome, setup) }

  capacity.ten_degrees_move_a_grade_one_step(
    outcome.corrected,
    outcome.ended_at.micros() - outcome.started_at.micros(),
    setup.rate_minutes,
    outcome.temperature,
    samples[min(1, samples.size - 1)].temperature,
  )
}
