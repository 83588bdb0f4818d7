// Tests that have a load: where they start, and when they're stopped.
import server/scenarios { power_loss, start }
import ../helpers/forms { at_load, fields, file, ignoring, jars, upload }
import ../helpers/logs { each_minute_to, sampled_at }
import ../helpers/people { staffed_site }
import ../helpers/recordings { after_float, sound_at_load, stopped_on_time, with_note_and_total }
import ../helpers/replies { in_sheet, listed, path_of, report_page, verdict }
import ../main { with_server }

with scenarios

test "the float before the load earns nothing" {
  with_server(() => {
    (ann, _, site) = staffed_site()
    form = fields("A", rate: "180") + jars("2") + at_load()
    reply = upload(ann, site, form + file(after_float().csv()))
    expect verdict(reply) == "201 watch 84.4" and reply.json_at("stopped") == "false"
    expect reply.text_at("started_at") == "2027-01-05T09:15:00.000Z"
    expect reply.json_at("temperature_c") == "25.000000"
    expect reply.int_at("recording.end_line") == 169 and reply.int_at("jar_count") == 2

    unloaded = upload(
      ann,
      site,
      fields("A", rate: "180") + jars("2") + ignoring("amps") + file(after_float().csv()),
    )
    expect verdict(unloaded) == "201 pass 90.0" and unloaded.json_at("load_amps") == "null"

    part_load = after_float().with_cells("amps", "97", until: 15).csv()
    expect verdict(upload(ann, site, form + file(part_load))) == "201 watch 84.4"
  })
}

test "lines before the start are checked like any other" {
  with_server(() => {
    (ann, _, site) = staffed_site()
    form = fields("A", rate: "180") + jars("2") + at_load()
    idle = each_minute_to(9).with_no_low_jar().with_amps("0")
    for (log, expected) in [
      (after_float().with_cell(3, "J1", "0.00"), "422 no_load, line 5"),
      (after_float().without_sample(3), "422 gap, line 5"),
      (after_float().with_cell(3, "amps", ""), "422 bad_current, line 5"),
      (after_float().with_cell(3, "amps", "").with_cell(3, "J1", ""), "422 bad_voltage, line 5"),
      (after_float().with_cell(3, "time", "2027-01-05T09:02:00Z"), "422 out_of_order, line 5"),
      (after_float().without_sample(14), "422 gap, line 16"),
      (idle, "422 no_load, line 11"),
      (each_minute_to(1).with_amps("100").with_cell(0, "amps", "0"), "201 replace 0.0"),
    ] {
      expect verdict(upload(ann, site, form + file(log.csv()))) == expected
    }

    expect verdict(upload(ann, site, form + file("time,temperature_c,amps,J1,J2\n")))
      == "422 no_load, line 1"
  })
}

test "the load may wander by 2%, and needn't be held in the sample with the low jar" {
  with_server(() => {
    (ann, _, site) = staffed_site()
    form = fields("A", rate: "180") + jars("2") + at_load()
    (odd_minute, amps, expected) = each(
      (100, "98", "201 pass 94.4"),
      (170, "0", "201 pass 94.4"),
      (100, "97.999999", "422 load_not_held, line 102"),
      (100, "102.000001", "422 load_not_held, line 102"),
    )

    var wandering = each_minute_to(170).with_amps("98")
    for minute in 1..170 by 2 { wandering = wandering.with_cell(minute, "amps", "102") }

    reply = upload(ann, site, form + file(wandering.with_cell(odd_minute, "amps", amps).csv()))
    expect verdict(reply) == expected
    if reply.status() == 422 {
      expect reply.text_at("message").ends_with(" {amps} A")
    } else {
      expect reply.json_at("stopped") == "false"
    }
  })
}

test "a load's sign tells a discharge from a charge" {
  with_server(() => {
    (ann, _, site) = staffed_site()
    form = fields("A", rate: "180") + jars("2")
    recording = each_minute_to(180).with_amps("-100").with_cells("amps", "100", until: 10).csv()
    expect verdict(upload(ann, site, form + at_load("-100") + file(recording))) == "201 pass 94.4"
    expect verdict(upload(ann, site, form + at_load("100") + file(recording)))
      == "422 load_not_held, line 12"
    expect upload(ann, site, form + at_load("100") + file(recording)).contains("is -100.000000 A")
    expect verdict(upload(ann, site, form + at_load("-50") + file(recording)))
      == "422 no_load, line 182"
  })
}

test "the load's column may be anywhere, and the load tells one form from another" {
  with_server(() => {
    (ann, _, site) = staffed_site()
    recording = with_note_and_total().with_column("amps", "100", before: "J2").csv()
    form = fields("A", rate: "180") + jars("2") + file(recording)
    first = upload(ann, site, form + at_load() + ignoring("total, note"))
    expect verdict(first) == "201 pass 94.4"
      and first.json_at("ignore_columns") == `["note","total"]`

    power_loss()
    start([])
    expect in_sheet(ann, site, ["ignore_columns"]) == ["note; total"]
    repeat = upload(ann, site, form + at_load("100.0", " amps\u{a0}") + ignoring("note,total"))
    expect repeat.status() == 200 and repeat.body == first.body

    for (settings, expected) in [
      (at_load("101") + ignoring("note,total"), "201 pass 94.4"),
      (at_load() + ignoring("note,Total"), "422 no_such_column, line 1"),
      (at_load() + ignoring("note,total,J1,J2"), "422 bad_header, line 1"),
    ] {
      expect verdict(upload(ann, site, form + settings)) == expected
    }

    expect upload(ann, site, form + at_load("100", "Amps") + ignoring("Total"))
      .text_at("message")
      .ends_with("with this name: Amps")
    expect ann.get("{site}/tests").int_at("tests.size") == 2
  })
}

test "a current in the last column can look cut off" {
  with_server(() => {
    (ann, _, site) = staffed_site()
    form = fields("A", rate: "180") + jars("2") + at_load()
    cut = """
      time,temperature_c,J1,J2,amps
      2027-01-05T09:00:00Z,25,2,2,0.00
      2027-01-05T09:01:00Z,25,2,1.7,100.0
      """

    refused = upload(ann, site, form + file(cut))
    expect verdict(refused) == "422 cut_off, line 3" and refused.contains("its current looks")
    expect verdict(upload(ann, site, form + file(cut + each("0", "\n")))) == "201 replace 0.0"
  })
}

test "a recording that's cut off is told which of its readings is short" {
  with_server(() => {
    (ann, _, site) = staffed_site()
    form = fields("A", rate: "180") + jars("2") + at_load()
    for (log, reading) in [
      (sound_at_load().with_cell(170, "J2", "1.7"), "its last voltage"),
      (
        each_minute_to(170).with_column("amps", "100.0").with_cell(170, "amps", "100"),
        "its current",
      ),
    ] {
      refused = upload(ann, site, form + file(log.csv().trim_end()))
      expect verdict(refused) == "422 cut_off, line 172"
      expect refused.text_at("message")
        == "line 172: {reading} looks cut off. If it's whole, add a line ending after it"
    }
  })
}

test "an owner sees a test's load in its JSON, its row and its page" {
  with_server(() => {
    (ann, _, site) = staffed_site()
    (column, marked, on_page) = each(("3-4", "'3-4", "3-4"), ("=<b>", "'=<b>", "=&lt;b&gt;"))
    recording = each_minute_to(170).with_column(column, "-12.5", before: "J1").csv()
    reply = upload(
      ann,
      site,
      fields("A", rate: "180") + jars("2") + at_load("-12.50", column) + file(recording),
    )
    expect reply.json_at("load_amps") == "-12.500000" and reply.text_at("load_column") == column

    power_loss()
    start([])
    expect ann.get("{site}/tests").json_at("tests.0") == reply.body
    expect in_sheet(ann, site, ["load_amps", "load_column", "ignore_columns"])
      == ["-12.5|{marked}|"]
    expect report_page(ann, site, reply)
      .contains("The load was -12.5 A, in the column <bdi>{on_page}</bdi>.")
  })
}

test "a test that's stopped from 90% passes, and says so wherever it's shown" {
  with_server(() => {
    (ann, _, site) = staffed_site()
    form = fields("A", rate: "180") + jars("2") + at_load()
    reply = upload(ann, site, form + file(stopped_on_time()))
    expect verdict(reply) == "201 pass 90.0" and reply.json_at("stopped") == "true"
    expect reply.text_at("ended_at") == "2027-01-05T11:42:00.000Z"
    expect reply.int_at("recording.end_line") == 164 and reply.int_at("jars_below_end") == 0
    expect reply.json_at("weakest_jars")
      == `[{"name":"J2","volts":1.800000},{"name":"J1","volts":2.000000}]`

    power_loss()
    start([])
    expect ann.get(path_of(site, reply)).body == reply.body
    expect ann.get("{site}/tests").json_at("tests.0") == reply.body
    expect upload(ann, site, form + file(stopped_on_time())).body == reply.body
    expect in_sheet(ann, site, ["stopped", "load_amps", "load_column", "ignore_columns"])
      == ["true|100|amps|"]
    for passage in [
      "corrected capacity is <b>at least 90.0%</b>. It delivered at least 90.0% of",
      "was stopped at 2027-01-05T11:42:00.000Z with 0 of 2 jars below 1.75 V.",
    ] {
      expect report_page(ann, site, reply).contains(passage)
    }

    ended = report_page(ann, site, upload(ann, site, form + file(after_float().csv())))
    expect not ended.contains("at least") and not ended.contains("stopped")
  })
}

test "a stop is refused if it's early or implausible, or its own sample is bad" {
  with_server(() => {
    (ann, _, site) = staffed_site()
    form = fields("A", rate: "180") + jars("2") + at_load()
    in_hours = fields("A", rate: "3") + at_load() + file(stopped_on_time())
    expect verdict(upload(ann, site, in_hours)) == "422 implausible_capacity, line 164"
    for (recording, expected) in [
      (stopped_on_time(amps_at_162: "0"), "422 load_not_held, line 164"),
      (stopped_on_time().replace(",25,", ",25.000001,"), "422 load_not_held, line 165"),
      (stopped_on_time().replace("11:43:00", "11:43:01"), "422 gap, line 165"),
      (stopped_on_time().replace("11:43:00", "11:42:00"), "422 out_of_order, line 165"),
      (stopped_on_time().replace("1.76", ""), "422 bad_voltage, line 165"),
    ] {
      expect verdict(upload(ann, site, form + file(recording))) == expected
    }

    expect listed(ann.get("{site}/tests")) == []
  })
}

test "sense leads that come off with the load end a test that would otherwise be refused" {
  with_server(() => {
    (ann, _, site) = staffed_site()
    form = fields("A", rate: "180") + jars("2") + at_load()
    abandoned = each_minute_to(121).with_no_low_jar().with_amps("100").with_cell(121, "amps", "0")
    unhooked = abandoned.with_cell(121, "J1", "0.00").with_cell(121, "J2", "0.00")
    ended = upload(ann, site, form + file(unhooked.csv()))
    expect verdict(ended) == "201 replace 67.2"
    expect ended.json_at("stopped") == "false" and ended.int_at("jars_below_end") == 2

    refused = upload(ann, site, form + file(abandoned.csv()))
    expect verdict(refused) == "422 load_not_held, line 123"
    expect refused.text_at("message")
      == "line 123: the load wasn't held long enough for a grade. The current here is 0.000000 A"
  })
}

test "a file that runs out at load is a stop, however far apart its samples are" {
  with_server(() => {
    (ann, _, site) = staffed_site()
    form = fields("A", rate: "180") + jars("2") + at_load()
    held = each_minute_to(162).with_no_low_jar().with_amps("100")
    reply = upload(ann, site, form + file(held.csv() + each("", "\n\n")))
    expect verdict(reply) == "201 pass 90.0" and reply.json_at("stopped") == "true"
    expect reply.int_at("recording.end_line") == 164
    expect verdict(upload(ann, site, form + file(held.without_sample(162).csv())))
      == "422 no_end, line 163"

    sparse = fields("A", rate: "180", interval_seconds: "10800")
      + file(sampled_at([0, 10_800]).with_no_low_jar().with_amps("100").csv())
    coarse = upload(ann, site, sparse + at_load())
    expect verdict(coarse) == "201 pass 100.0" and coarse.json_at("stopped") == "true"
    expect verdict(upload(ann, site, sparse + ignoring("amps"))) == "422 no_end, line 3"
  })
}
