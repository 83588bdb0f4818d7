// Which grade a recording gets, and the refusals of one that can't support a grade.
import multipart
import server/scenarios
import ../helpers/forms { at_load, fields, file, ignoring, jars, passing_form, upload }
import ../helpers/logs { each_minute_to, Log, sampled_at }
import ../helpers/people { sign_up, staffed_site }
import ../helpers/recordings { after_float, passing, sound_at_load }
import ../helpers/replies { listed, verdict }
import ../main { with_server }

with scenarios

test "an upload is graded, wherever its file is in the form" {
  with_server(() => {
    (_, tom, site) = staffed_site()
    reply = upload(tom, site, each(passing_form(" A "), file(passing) + fields("A", rate: "3")))
    expect reply.status() == 201
    expect reply.text_at("string") == "A" and reply.text_at("grade") == "pass"
    expect reply.json_at("corrected_percent") == "90.0"
    expect reply.text_at("ended_at") == "2027-01-05T09:02:42.000Z"
    expect [0, 1, 2].map(i => reply.text_at("weakest_jars.{i}.name")) == ["J2", "J4", "J1"]
    expect upload(sign_up("cy"), site, passing_form("A")).status() == 404
  })
}

test "a recording with a gap is refused, and says where" {
  with_server(() => {
    (ann, _, site) = staffed_site()
    reply =
      upload(ann, site, fields("A", rate: "3") + file(passing.replace("09:02:00", "09:02:01")))
    expect reply.status() == 422 and reply.text_at("error") == "gap"
    expect reply.text_at("message").starts_with("line 4: ")
    expect ann.get("{site}/tests").int_at("tests.size") == 0
  })
}

test "times that are finer than a microsecond are graded" {
  with_server(() => {
    (ann, _, site) = staffed_site()
    form = fields("A", rate: "1")
    first = "time,temperature_c,J1,J2\n2027-01-05T09:00:00.0000001Z,25,2.00,2.00\n"
    minute = first
      + "2027-01-05T09:00:59Z,25,2.00,2.00\n"
      + "2027-01-05T09:01:00.000000999Z,25,2.00,1.70\n"
    expect verdict(upload(ann, site, form + file(minute))) == "201 pass 100.0"

    instant = first + "2027-01-05T09:00:00.0000009Z,25,2.00,1.70\n"
    expect verdict(upload(ann, site, form + file(instant))) == "422 out_of_order, line 3"
  })
}

test "a time may have a space for its T, and a number a plus sign or an exponent" {
  with_server(() => {
    (ann, _, site) = staffed_site()
    form = fields("A", rate: "180") + jars("2") + at_load()
    log = each_minute_to(170)
      .with_amps("1E2")
      .with_cell(170, "J1", "+2.1")
      .with_cell(170, "J2", "17E-1")
    reply = upload(ann, site, form + file(log.csv().replace("T", " ")))
    expect verdict(reply) == "201 pass 94.4"
    expect reply.json_at("weakest_jars")
      == `[{"name":"J2","volts":1.700000},{"name":"J1","volts":2.100000}]`
  })
}

test "a temperature is needed in every sample, though only the first is corrected from" {
  with_server(() => {
    (ann, _, site) = staffed_site()
    form = fields("A", rate: "180") + jars("2") + at_load()
    log = sound_at_load().with_cell(100, "temperature_c", "")
    expect verdict(upload(ann, site, form + file(log.csv()))) == "422 bad_temperature, line 102"
  })
}

test "a rate that's typed in hours doesn't pass a failed string" {
  with_server(() => {
    (ann, _, site) = staffed_site()
    in_hours = upload(ann, site, fields("A", rate: "3") + file(each_minute_to(30).csv()))
    expect verdict(in_hours) == "422 implausible_capacity, line 32"
    expect in_hours.contains("1000.0%") and in_hours.contains("rate is in minutes")
    expect listed(ann.get("{site}/tests")) == []

    in_minutes = upload(ann, site, fields("A", rate: "180") + file(each_minute_to(30).csv()))
    expect verdict(in_minutes) == "201 replace 16.6"
  })
}

test "a capacity is graded up to 200.0%, once it's corrected and rounded" {
  with_server(() => {
    (ann, _, site) = staffed_site()
    form = fields("A", rate: "60", interval_seconds: "3600")
    for (log, expected) in [
      (sampled_at([0, 3600, 7200, 7203]), "201 pass 200.0"),
      (sampled_at([0, 3600, 7200, 7204]), "422 implausible_capacity, line 5"),
      (sampled_at([0, 3600, 7020]).at_degrees("20"), "422 implausible_capacity, line 4"),
      (sampled_at([0, 3600, 7200, 7380]).at_degrees("30"), "201 pass 199.0"),
    ] {
      expect verdict(upload(ann, site, form + file(log.csv()))) == expected
    }
  })
}

test "two samples three hours apart don't pass the 3-hour rate" {
  with_server(() => {
    (ann, _, site) = staffed_site()
    sparse = file(sampled_at([0, 10_800]).with_cell(1, "J2", each("1.70", "0.10")).csv())
    refused = upload(ann, site, fields("A", rate: "180", interval_seconds: "10800") + sparse)
    expect verdict(refused) == "422 too_coarse, line 3"
    expect refused.contains("samples near the end must be closer together")

    // The other refusals come first.
    expect verdict(upload(ann, site, fields("A", rate: "3", interval_seconds: "10800") + sparse))
      == "422 implausible_capacity, line 3"
    expect verdict(upload(ann, site, fields("A", rate: "180") + sparse)) == "422 gap, line 3"
    expect verdict(upload(ann, site, fields("A", rate: "3") + sparse)) == "422 gap, line 3"
    expect listed(ann.get("{site}/tests")) == []
  })
}

test "a last step of over 2% is refused only if the grade depends on it" {
  with_server(() => {
    (ann, _, site) = staffed_site()
    form = fields("A", rate: "180", interval_seconds: "3600")
    for (log, expected) in [
      (sampled_at([0, 3600, 7200, 9504, 9720]), "201 pass 90.0"),
      (sampled_at([0, 3600, 7200, 9503, 9720]), "422 too_coarse, line 6"),
      (sampled_at([0, 3600, 7200, 8640]), "422 too_coarse, line 5"),
      (sampled_at([0, 3600, 7200]), "201 replace 66.6"),
      (sampled_at([0, 3600, 7200, 8640, 9719]), "201 watch 89.9"),
      (sampled_at([0, 3600, 7200, 9900, 10_800]), "201 pass 100.0"),
      (sampled_at([0, 3600, 7200, 9900, 10_800]).at_degrees("30"), "422 too_coarse, line 6"),
      (sampled_at([0]), "201 replace 0.0"),
    ] {
      expect verdict(upload(ann, site, form + file(log.csv()))) == expected
    }
  })
}

// The fields for a logger's file, with its load and without.
fn with_or_without_load() -> List<multipart.Part> { each(at_load(), ignoring("amps")) }

// Two 12 V jars, of which J2 falls to 6 V at minute 30.
fn failed_12_volt_jar(load_from: Int = 0) -> Log {
  each_minute_to(180)
    .with_amps("100")
    .with_cells("amps", "0", until: load_from)
    .with_cells("J1", "12.00")
    .with_cells("J2", "12.00")
    .with_cells("J2", "6.00", from: 30)
}

// After 15 minutes on float, this passes the 3-hour rate at 94.4%.
fn sound_after_float() -> Log {
  each_minute_to(185).with_amps("100").with_cells("amps", "0", until: 15)
}

test "an end voltage per cell doesn't pass a failed string" {
  with_server(() => {
    (ann, _, site) = staffed_site()
    form = fields("A", rate: "180") + jars("2") + at_load()
    rest = with_or_without_load() + file(failed_12_volt_jar().csv())
    per_cell = upload(ann, site, fields("A", rate: "180") + jars("2") + rest)
    expect verdict(per_cell) == "422 implausible_end_volts, line 2"
    expect per_cell.contains("the end voltage is per jar, not per cell")
    expect verdict(upload(ann, site, form + file(failed_12_volt_jar(load_from: 15).csv())))
      == "422 implausible_end_volts, line 17"
    expect listed(ann.get("{site}/tests")) == []

    per_jar = upload(ann, site, fields("A", rate: "180", end_volts: "10.5") + jars("2") + rest)
    expect verdict(per_jar) == "201 replace 16.6"
  })
}

test "an end voltage is refused only if every jar starts at over twice it" {
  with_server(() => {
    (ann, _, site) = staffed_site()
    form = fields("A", rate: "180") + jars("2") + at_load()
    high = sound_at_load().with_cell(0, "J1", "12.00")
    over = high.with_cell(0, "J2", "3.500001")
    high_float =
      sound_after_float().with_cells("J1", "4.00", until: 15).with_cells("J2", "4.00", until: 15)
    for (log, expected) in [
      (high.with_cell(0, "J2", "3.50"), "201 pass 94.4"),
      (over, "422 implausible_end_volts, line 2"),
      (over.without_sample(1), "422 implausible_end_volts, line 2"),
      (over.with_cell(0, "temperature_c", ""), "422 bad_temperature, line 2"),
      (failed_12_volt_jar(load_from: 15).without_sample(14), "422 gap, line 16"),
      (high_float, "201 pass 94.4"),
    ] {
      expect verdict(upload(ann, site, form + file(log.csv()))) == expected
    }
  })
}

// A string that's replace at 77.7%, with another temperature in one minute.
fn worn_with_reading(degrees: Str, minute: Size = 0) -> Log {
  each_minute_to(140).with_amps("100").with_cell(minute, "temperature_c", degrees)
}

test "one bad temperature doesn't pass a worn string" {
  with_server(() => {
    (ann, _, site) = staffed_site()
    form = fields("A", rate: each("180", "3")) + jars("2") + with_or_without_load()
    refused = upload(ann, site, form + file(worn_with_reading("0").csv()))
    expect verdict(refused) == "422 temperature_jump, line 3"
    expect refused.text_at("message").ends_with("from 0.000000 °C to 25.000000 °C")
    expect listed(ann.get("{site}/tests")) == []
  })
}

test "the first two temperatures that count may be 10 °C apart, and no more" {
  with_server(() => {
    (ann, _, site) = staffed_site()
    form = fields("A", rate: "180") + jars("2") + at_load()
    cold_start = worn_with_reading("0")
    for (log, expected) in [
      (worn_with_reading("15"), "201 watch 82.7"),
      (worn_with_reading("35"), "201 replace 73.3"),
      (worn_with_reading("14.999999"), "422 temperature_jump, line 3"),
      (worn_with_reading("35.000001"), "422 temperature_jump, line 3"),
      (cold_start.without_sample(1), "422 gap, line 3"),
      (cold_start.with_cell(1, "J2", ""), "422 bad_voltage, line 3"),
      (cold_start.without_sample(2), "422 temperature_jump, line 3"),
      (
        cold_start.with_cell(1, "amps", "0").with_cell(1, "J2", "1.70"),
        "422 temperature_jump, line 3",
      ),
      (
        cold_start.with_cell(0, "J1", "12").with_cell(0, "J2", "12"),
        "422 implausible_end_volts, line 2",
      ),
      (after_float().with_cell(15, "temperature_c", "0"), "422 temperature_jump, line 18"),
    ] {
      expect verdict(upload(ann, site, form + file(log.csv()))) == expected
    }
  })
}

test "no other jump in temperature is refused" {
  with_server(() => {
    (ann, _, site) = staffed_site()
    form = fields("A", rate: "180") + jars("2") + at_load()
    cold_second = worn_with_reading("0", minute: 1)
    for (log, expected) in [
      (worn_with_reading("0", minute: 2), "201 replace 77.7"),
      (sound_after_float().with_cells("temperature_c", "0", until: 15), "201 pass 94.4"),
      (cold_second.with_cell(0, "J2", "1.70"), "201 replace 0.0"),
      (cold_second.with_cell(1, "amps", "0"), "422 load_not_held, line 3"),
    ] {
      expect verdict(upload(ann, site, form + file(log.csv()))) == expected
    }
  })
}
