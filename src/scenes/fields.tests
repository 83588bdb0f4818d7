// The upload form's fields: their values, their limits and their names.
import multipart
import server/scenarios { Reply, TestClient, power_loss, start }
import ../helpers/forms { at_load, fields, file, ignoring, jars, passing_form, upload }
import ../helpers/logs { each_minute_to, sampled_at }
import ../helpers/people { in_browser, staffed_site }
import ../helpers/recordings { after_float, one_sample, passing, sound_at_load }
import ../helpers/replies { expect_bad_field, listed, verdict }
import ../main { with_server }

with scenarios

test "a form with a missing or bad field is refused" {
  with_server(() => {
    (ann, _, site) = staffed_site()
    expect_bad_field(upload(ann, site, fields("A", rate: "3")), "recording")
    expect ann.post("{site}/tests", "string=A", :form).status() == 415
    for at, name in ["string", "rate_minutes", "end_volts", "interval_seconds"] {
      var parts = passing_form("A")
      parts[at] = :field(name, if at == 0 { " " } else { "0" })
      expect_bad_field(upload(ann, site, parts), name)
      _ = parts.remove(at)
      expect_bad_field(upload(ann, site, parts), name)
    }
  })
}

test "of several bad fields, the reply names them in a fixed order" {
  with_server(() => {
    (ann, _, site) = staffed_site()
    var form = ignoring(",")
    for name in ["jars", "load_amps", "interval_seconds", "end_volts", "rate_minutes"] {
      form.push(:field(name, "0"))
    }

    form.push(:field("string", " "))
    form.push(:field("load_column", "amps"))
    recording = file(sound_at_load().csv())
    for (name, right) in [
      ("string", "A"),
      ("rate_minutes", "180"),
      ("end_volts", "1.75"),
      ("interval_seconds", "60"),
      ("load_amps", "100"),
      ("jars", "2"),
      ("ignore_columns", ""),
    ] {
      expect_bad_field(upload(ann, site, form + recording), name)
      at = form.find_where(part => name_of(part) == name) else panic("it's in the form")
      form[at] = :field(name, right)
    }

    expect verdict(upload(ann, site, form + recording)) == "201 pass 94.4"
  })
}

test "a form's fields are taken up to their limits, and refused past them" {
  with_server(() => {
    (ann, _, site) = staffed_site()
    for (name, form) in [
      ("string", fields("é".repeat(50) + "A", rate: "3")),
      ("rate_minutes", fields("A", rate: "100001")),
      ("rate_minutes", fields("A", rate: "2.5")),
      ("end_volts", fields("A", rate: "3", end_volts: "100.000001")),
      ("end_volts", fields("A", rate: "3", end_volts: "1.7500001")),
      ("end_volts", fields("A", rate: "3") + [:field("end_volts", "1.5")]),
      ("interval_seconds", fields("A", rate: "3", interval_seconds: "86400.001")),
      ("interval_seconds", fields("A", rate: "3", interval_seconds: "59.9999")),
      ("jars", fields("A", rate: "3") + jars("0")),
      ("jars", fields("A", rate: "3") + jars("-4")),
      ("jars", fields("A", rate: "3") + jars("1001")),
      ("jars", fields("A", rate: "3") + jars("4.5")),
      ("jars", fields("A", rate: "3") + jars("four")),
      ("jars", fields("A", rate: "3") + jars(" ")),
      ("jars", fields("A", rate: "3") + jars("") + jars("4")),
    ] {
      expect_bad_field(upload(ann, site, form + file(passing)), name)
    }

    // The store works a capacity out again as it reads it, so these also have to outlast a restart.
    for (form, degrees, volts, end, percent) in [
      (
        fields("A", rate: "1", end_volts: "0.000001", interval_seconds: "0.001"),
        25,
        "0.000002",
        "05T09:00:00.001",
        "0.0",
      ),
      (
        fields("B", rate: "100000", end_volts: "1.75", interval_seconds: "86400"),
        -40,
        "3.5",
        "06T09:00:00",
        "2.3",
      ),
      (
        fields("é".repeat(50), rate: "100000", end_volts: "100", interval_seconds: "86400"),
        60,
        "100",
        "06T09:00:00",
        "1.1",
      ),
    ] {
      recording = "time,temperature_c,J1\n"
        + "2027-01-05T09:00:00Z,{degrees},{volts}\n"
        + "2027-01-{end}Z,{degrees},0\n"
      expect upload(ann, site, form + file(recording)).json_at("corrected_percent") == percent
    }

    longest = file(sampled_at([0, 86_400]).at_degrees("-40").csv())
    expect upload(
      ann,
      site,
      fields("C", rate: "1", end_volts: "1.75", interval_seconds: "86400") + longest,
    ).contains("236065.5%")

    saved = ann.get("{site}/tests")
    power_loss()
    start([])
    expect saved.int_at("tests.size") == 3 and ann.get("{site}/tests").body == saved.body
  })
}

test "a load's fields come together, and are taken up to their limits" {
  with_server(() => {
    (ann, _, site) = staffed_site()
    form = fields("A", rate: "180") + jars("2")
    for (name, settings) in [
      ("load_column", copy at_load()[..1]),
      ("load_column", at_load("100", "")),
      ("load_column", at_load("100", "\u{a0}")),
      ("load_amps", copy at_load()[1..]),
      ("load_amps", at_load("")),
      ("load_amps", at_load(" ", "")),
      ("load_amps", at_load("0")),
      ("load_amps", at_load("100000.000001")),
      ("load_amps", at_load("-100000.000001")),
      ("load_amps", at_load("100.0000001")),
      ("load_amps", at_load() + at_load()),
      ("ignore_columns", at_load() + ignoring("note,,total")),
      ("ignore_columns", at_load() + ignoring("note,note")),
      ("ignore_columns", at_load() + ignoring("amps")),
    ] {
      expect_bad_field(upload(ann, site, form + settings + file(after_float().csv())), name)
    }

    for amps in ["100000", "-100000", "0.000001"] {
      expect upload(ann, site, form + at_load(amps) + file(each_minute_to(1).with_amps(amps).csv()))
          .status()
        == 201
    }

    // A browser sends the fields that were left empty.
    first = upload(ann, site, passing_form("A"))
    expect upload(
      ann,
      site,
      fields("A", rate: "3") + at_load("", "") + ignoring("") + file(passing),
    ).body == first.body
  })
}

test "a misspelled field doesn't change the grade in silence" {
  with_server(() => {
    (ann, _, site) = staffed_site()
    recording = file(each_minute_to(167).with_amps("100").with_cells("amps", "2", until: 15).csv())
    form = fields("A", rate: "180")
    misspelled = form + [:field("load_amp", "100"), :field("load_col", "amps")] + recording
    expect_bad_field(upload(ann, site, misspelled), "load_amp")
    expect listed(ann.get("{site}/tests")) == []

    right = form + jars("2") + at_load() + recording
    expect verdict(upload(ann, site, right)) == "201 watch 84.4"

    comment: List<multipart.Part> = [:field("comment", "")]
    expect_bad_field(upload(ann, site, each(comment + right, right + comment)), "comment")
    expect_bad_field(
      upload(ann, site, form + [:field("Jars", "2")] + at_load() + recording),
      "Jars",
    )
    expect verdict(upload(ann, site, right)) == "200 watch 84.4"
  })
}

// Every field of the upload form, each with a value that's accepted.
fn full_form() -> List<multipart.Part> {
  fields("A", rate: "3") + jars("1") + file(one_sample) + at_load() + ignoring("J1")
}

fn name_of(part: multipart.Part) -> Text {
  match part {
    :field(name, _) | :file(name, _, _, _) => name
  }
}

// The ways to send a field, each as what follows its name. The last is a file input left empty.
fn ways_to_send() -> List<List<u8>> {
  [
    concat(["\r\n\r\n1"]),
    concat(["\r\n\r\n"]),
    concat(["\r\n\r\n", [u8(0xff)]]),
    concat(["; filename=\"a.csv\"\r\n\r\n1"]),
    concat(["; filename=\"a.csv\"\r\n\r\n"]),
    concat(["; filename=\"\"\r\n\r\n"]),
  ]
}

// Posts `full_form` with more fields, in order, before its part at this position.
fn post_with_extras(client: TestClient, site: Str, at: Size, extras: [(Text, List<u8>)]) -> Reply {
  form = multipart.encode(full_form()) catch _ { panic("it's a good form") }
  text = form.body.utf8_lossy()
  boundary = text.cut('\r').0
  cut = text.split_text(boundary).map(piece => piece.size)[..at + 1].sum() + at * boundary.size

  var body = copy form.body[..cut]
  for (name, rest) in extras {
    head = "{boundary}\r\ncontent-disposition: form-data; name=\"{name}\""
    body.extend(concat([head, rest, "\r\n"]))
  }

  body.extend(form.body[cut..])
  client.with_header("content-type", form.content_type)
    .call_with_bytes("POST", "{site}/tests", body)
}

test "the first field that the form doesn't have is named, however and wherever it's sent" {
  with_server(() => {
    (ann, _, site) = staffed_site()
    for at in 0..=full_form().size {
      for first in ways_to_send() {
        for second in ways_to_send() {
          expect_bad_field(post_with_extras(ann, site, at, [("z", first), ("a", second)]), "z")
        }
      }
    }

    expect listed(ann.get("{site}/tests")) == []
    expect post_with_extras(ann, site, 0, []).status() == 201
  })
}

test "no name but a field's own is taken for it, and none is sent twice" {
  with_server(() => {
    (ann, _, site) = staffed_site()
    for at, part in full_form() {
      name = name_of(part)
      for wrong in [name.upper_ascii(), "{name}s", "{name} ", Text(name[1..]), "\"{name}\"\r\n"] {
        var form = full_form()
        form[at] = match part {
          :field(_, value) => :field(wrong, value)
          :file(_, file_name, kind, bytes) => :file(wrong, file_name, kind, bytes)
        }

        expect_bad_field(upload(ann, site, form), wrong)
      }

      for value in ["", "1"] {
        expect_bad_field(upload(ann, site, full_form() + [:field(name, value)]), name)
      }
    }

    expect listed(ann.get("{site}/tests")) == []
  })
}

test "the browser's form has just the fields that an upload may have" {
  with_server(() => {
    (ann, _, site) = staffed_site()
    form = ann.get("{site}/upload").body.cut_text("<form").1 else panic("it has a form")
    names = form.split_text(" name=\"").map(rest => Text(rest.cut('"').0))[1..]
    expect names.sorted() == full_form().map(part => name_of(part)).sorted()
    expect upload(in_browser(ann), site, full_form()).status() == 303

    refused = upload(in_browser(ann), site, full_form() + [:field("<b>", "")])
    expect refused.status() == 400 and refused.body.contains("<p>&lt;b&gt;: ")
  })
}
