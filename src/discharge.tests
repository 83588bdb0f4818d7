const ten_minute_rate = Setup { rate_minutes: 10, end_volts: 1.75, interval_seconds: 300 }

fn sample(since_start: Duration, take volts: List<Volts>) -> Sample {
  Sample { at: Moment.epoch() + since_start, temperature: 25, volts }
}

fn after(samples: [Sample]) -> Discharge {
  var discharge = Discharge(ten_minute_rate, samples[0])
  for next in samples[1..] { discharge.add(next) }
  discharge
}

test "one low jar ends the test, however high the others are" {
  discharge = after([sample(0s, [2.1, 2.1]), sample(5m, [2.1, 1.9]), sample(8m, [2.1, 1.74])])
  expect discharge.outcome() is some(Outcome { corrected: 80, grade: :watch, .. })
}

test "a jar that's exactly at the end voltage doesn't end it" {
  expect after([sample(0s, [2.1]), sample(5m, [1.75])]).outcome() is none
}

test "nothing after the end counts, even if the jar recovers or there's a gap" {
  ended = [sample(0s, [2.1]), sample(5m, [1.7])]
  later = sample(each(0s, 6m, 5h), [each(1.5, 2.0)])
  expect after(ended + [later]).outcome() == after(ended).outcome()
}

test "a string that starts with a low jar has no capacity" {
  expect after([sample(0s, [2.1, -0.2])]).outcome()
    is some(Outcome { corrected: 0, grade: :replace, .. })
}

test "a gap is refused, even if it leads to the end" {
  expect after([sample(0s, [2.1]), sample(5m + 1us, [each(2.0, 1.7)])]) fails Reason.gap
}

test "time has to move forward" {
  expect after([sample(1m, [2.1]), sample(each(0s, 1m), [2.0])]) fails Reason.out_of_order
}

test "the correction uses the first sample's temperature" {
  cold = Sample { ..sample(0s, [2.1]), temperature: 15 }
  expect after([cold, sample(282s, [1.7])]).outcome()
    is some(Outcome { delivered: 47, corrected: 50, .. })
}

test "a last step that decides the grade may be 2% of the rate, and not a microsecond more" {
  (end, over) = (each(8m, 9m), each(0s, 1us))
  samples = [
    sample(0s, [2.1]),
    sample(5m, [2.0]),
    sample(end - 12s - over, [1.8]),
    sample(end, [1.7]),
  ]
  expect after(samples).is_too_coarse() == (over > 0s)
}
