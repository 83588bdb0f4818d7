fn load_of(amps: LoadAmps) -> Load { Load { amps, column: "amps" } }

test "a current is at load within 2% either way, and not a microamp more" {
  held: Amps = each(98, 100, 102)
  expect load_of(100).is_met_by(held) and load_of(-100).is_met_by(-held)

  missed: Amps = each(97.999999, 102.000001, 0, -100)
  expect not load_of(100).is_met_by(missed) and not load_of(-100).is_met_by(-missed)
}

test "the smallest load isn't met by no current, and the largest current doesn't overflow" {
  expect load_of(0.000001).is_met_by(0.000001) and not load_of(0.000001).is_met_by(0)
  expect not load_of(each(100_000, -100_000))
    .is_met_by(Amps.units(each(Int.min_value(), Int.max_value())))
}
