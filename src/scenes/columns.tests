// Which of a recording's columns are jars: `jars` and `ignore_columns`.
import multipart
import server/scenarios { power_loss, start }
import ../helpers/forms { at_load, fields, file, ignoring, jars, upload }
import ../helpers/logs { each_minute_to }
import ../helpers/people { in_browser, staffed_site }
import ../helpers/recordings { cold_and_worn, sound_at_load, with_note_and_total }
import ../helpers/replies { expect_bad_field, in_sheet, listed, report_page, verdict }
import ../main { with_server }

with scenarios

test "a column that isn't a jar doesn't condemn a sound string" {
  with_server(() => {
    (ann, _, site) = staffed_site()
    (form, sound) = (fields("A", rate: "180"), each_minute_to(170).csv())
    with_load_on = each_minute_to(170).with_column("load_on", "1").csv()
    expect verdict(upload(ann, site, form + jars("2") + file(with_load_on)))
      == "422 wrong_jar_count, line 1"
    expect verdict(upload(ann, site, form + jars("3") + file(sound)))
      == "422 wrong_jar_count, line 1"

    first = upload(ann, site, form + jars("2") + file(sound))
    expect verdict(first) == "201 pass 94.4"

    // The field doesn't tell one form from another, but it's checked in a repeat too.
    repeat = upload(ann, site, form + each(List<multipart.Part>(), jars("")) + file(sound))
    expect repeat.status() == 200 and repeat.body == first.body
    expect verdict(upload(ann, site, form + jars("3") + file(sound)))
      == "422 wrong_jar_count, line 1"
    expect ann.get("{site}/tests").int_at("tests.size") == 1
  })
}

test "a string is graded on just as many jars as its form declares, or not at all" {
  with_server(() => {
    (ann, _, site) = staffed_site()
    counts = [1, 2, 3, 24, 999, 1_000]
    for columns in counts {
      names = List.filled_by(columns, i => ",C{i}").join("")
      recording = "\ntime,temperature_c{names}\n2027-01-05T09:00:00Z,25{",1".repeat(columns)}\n"
      for declared in counts {
        reply = upload(ann, site, fields("A", rate: "3") + file(recording) + jars("{declared}"))
        if declared == columns {
          expect reply.status() == 201 and reply.int_at("jar_count") == declared
        } else {
          expect verdict(reply) == "422 wrong_jar_count, line 2"
          expect reply.text_at("message").ends_with("has {columns}, and the form says {declared}")
        }
      }
    }

    expect ann.get("{site}/tests").int_at("tests.size") == counts.size
  })
}

test "ignored columns aren't jars, and an owner sees them in the header's order" {
  with_server(() => {
    (ann, _, site) = staffed_site()
    form = fields("A", rate: "180") + jars("2") + file(with_note_and_total().csv())
    first = upload(ann, site, form + ignoring("total, note"))
    expect verdict(first) == "201 pass 94.4" and first.int_at("jar_count") == 2
    expect first.json_at("ignore_columns") == `["note","total"]`

    power_loss()
    start([])
    expect in_sheet(ann, site, ["ignore_columns"]) == ["note; total"]
    expect report_page(ann, site, first)
      .contains("ignored:</p><ul><li>note</li><li>total</li></ul>")

    repeat = upload(ann, site, form + ignoring(each("note,total", "\u{a0}total,note\u{200b}")))
    expect repeat.status() == 200 and repeat.body == first.body
  })
}

test "a form that ignores a bad jar is another test, and says what it ignored" {
  with_server(() => {
    (ann, _, site) = staffed_site()
    form = fields("A", rate: "3") + file(cold_and_worn.replace("J5,J6", "3-4,=<b>"))
    for columns in ["", "3-4", "=<b>", "3-4,=<b>"] {
      expect upload(ann, site, form + ignoring(columns)).status() == 201
    }

    expect in_sheet(ann, site, ["ignore_columns"]) == ["", "'3-4", "'=<b>", "3-4; =<b>"]
    expect report_page(ann, site, upload(ann, site, form)).contains("No column was ignored.")
    expect report_page(ann, site, upload(ann, site, form + ignoring("=<b>")))
      .contains("<li>=&lt;b&gt;</li>")
  })
}

test "ignored columns have to be in the header, and leave a jar" {
  with_server(() => {
    (ann, _, site) = staffed_site()
    form = fields("A", rate: "180") + jars("2") + file(with_note_and_total().csv())
    for (columns, expected) in [
      ("note,total,J1,J2", "422 bad_header, line 1"),
      ("note,total,J1,J2,J3", "422 no_such_column, line 1"),
      ("note,total,J1", "422 wrong_jar_count, line 1"),
      ("note", "422 wrong_jar_count, line 1"),
    ] {
      expect verdict(upload(ann, site, form + ignoring(columns))) == expected
    }

    for name in ["Total", "time", "temperature_c", `"\{column}`, "x".repeat(101)] {
      refused = upload(ann, site, form + ignoring("note,{name},other"))
      expect verdict(refused) == "422 no_such_column, line 1"
      expect refused.text_at("message").ends_with("with this name: {name}")
    }

    page = upload(in_browser(ann), site, form + ignoring("<b>"))
    expect page.status() == 422 and page.body.contains("with this name: &lt;b&gt;</p>")

    for columns in ["note,,total", "note,note", "note, note\u{a0}", "note,", " "] {
      expect_bad_field(upload(ann, site, form + ignoring(columns)), "ignore_columns")
    }

    expect listed(ann.get("{site}/tests")) == []
  })
}

test "a refusal names the column that's missing, or says that no jar is left" {
  with_server(() => {
    (ann, _, site) = staffed_site()
    form = fields("A", rate: "180") + jars("2") + at_load() + file(sound_at_load().csv())
    missing = upload(ann, site, form + ignoring("Xyzzy"))
    expect missing.status() == 422
    expect missing.body
      == `{"error":"no_such_column","message":"line 1: `
        + `the header has no column after temperature_c with this name: Xyzzy"}`

    no_jar = upload(ann, site, form + ignoring("J1,J2"))
    expect verdict(no_jar) == "422 bad_header, line 1"
    expect no_jar.text_at("message")
      == "line 1: the header must be time, temperature_c, and then "
        + "a column for each jar. The form leaves it with no jar"
  })
}

test "a header may have 1,000 columns, of which all but one are ignored" {
  with_server(() => {
    (ann, _, site) = staffed_site()
    (count, expected) = each((999, "201 replace 0.0"), (1_000, "422 too_long, line 1"))
    names = List.filled_by(count, i => i.zero_pad(100)).join(",")
    recording = "time,temperature_c,{names},J1\n2027-01-05T09:00:00Z,25,{",".repeat(count)}1.7\n"
    expect verdict(upload(ann, site, fields("A", rate: "3") + ignoring(names) + file(recording)))
      == expected
  })
}
