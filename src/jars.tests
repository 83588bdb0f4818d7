fn weakest_of(readings: [Volts]) -> List<Text> {
  jars = List.filled_by(readings.size, i => Jar { name: "J{i + 1}", volts: readings[i] })
  weakest(jars).map(jar => jar.name)
}

test "the three lowest are named, lowest first" {
  expect weakest_of([1.9, 1.8, 2.0, -0.1, 1.85]) == ["J4", "J2", "J5"]
}

test "a tie goes to the earlier jar" {
  expect weakest_of([1.8, 1.8, 1.7, 1.8]) == ["J3", "J1", "J2"]
}

test "a short string has all of its jars named" { expect weakest_of([12.1, 10.4]) == ["J2", "J1"] }
