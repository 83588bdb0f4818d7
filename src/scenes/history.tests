// A site's tests as JSON: their figures, their order and their pages.
import codec
import sha256
import server/scenarios { Reply, power_loss, start }
import ../helpers/forms { at_load, fields, file, jars, passing_form, upload }
import ../helpers/people { new_site, sign_up, staffed_site }
import ../helpers/recordings { cold_and_worn, run_in, sound_at_load }
import ../helpers/replies { expect_history, listed, path_of, verdict }
import ../main { with_server }

with scenarios

test "a test's JSON has each of its figures, in the upload's reply, alone and in a list" {
  with_server(() => {
    (ann, tom, site) = staffed_site()
    tom_id = ann.get(site).text_at("technicians.0.id")
    reply = upload(tom, site, fields("A", rate: "3") + file(cold_and_worn))
    (id, uploaded_at) = (reply.text_at("id"), reply.text_at("uploaded_at"))
    expect uploaded_at.starts_with("2027-03-01T09:00:")

    expected = """
      \{"id":"{id}","string":"A","grade":"watch","corrected_percent":83.0,"delivered_percent":77.7,
      "temperature_c":14.500000,
      "started_at":"2027-01-05T09:00:00.000Z","ended_at":"2027-01-05T09:02:20.000Z",
      "rate_minutes":3,"end_volts":1.750000,"interval_seconds":60.000,
      "jar_count":6,"jars_below_end":4,"weakest_jars":[\{"name":"J4","volts":1.620000},
      \{"name":"J6","volts":1.700000},\{"name":"J5","volts":1.730000}],
      "uploaded_by":"{tom_id}","uploaded_at":"{uploaded_at}",
      "recording":\{"url":"{site}/tests/{id}/recording","bytes":{cold_and_worn.size},
      "sha256":"{codec.hex(sha256.sha256(cold_and_worn))}","end_line":6},
      "stopped":false,"load_amps":null,"load_column":null,"ignore_columns":[]}
      """.replace("\n", "")

    expect reply.body == expected
    expect ann.get(path_of(site, reply)).body == expected
    expect ann.get("{site}/tests").json_at("tests.0") == expected
  })
}

test "a history is in order of string and test date, whatever the order of upload" {
  with_server(() => {
    (ann, _, site) = staffed_site()
    _ = upload(ann, new_site(ann, "Yard"), passing_form("A"))
    for (string, year) in [("A1", 2024), ("A", 2026), ("A", 2025)] {
      expect upload(ann, site, fields(string, rate: "3") + file(run_in(year))).status() == 201
    }

    expect listed(ann.get("{site}/tests")) == ["A 2025", "A 2026", "A1 2024"]
    expect listed(ann.get("{site}/tests?string=A")) == ["A 2025", "A 2026"]
    expect listed(ann.get("{site}/tests?string=B")) == []

    next = ann.get("{site}/tests?limit=2").text_at("next")
    expect listed(ann.get("{site}/tests?limit=2&from={next}")) == ["A1 2024"]
  })
}

test "a logger's date isn't questioned, and one discharge in two files is two tests" {
  with_server(() => {
    (ann, _, site) = staffed_site()
    form = fields("A", rate: "180") + jars("2") + at_load()
    sound = sound_at_load().csv()
    tests = [sound.replace("2027", "2099"), sound, sound.replace("\n", "\r\n")].map(
      recording => upload(ann, site, form + file(recording))
    )
    expect tests.map(test => verdict(test)) == List.filled(3, Text("201 pass 94.4"))
    expect_history(ann, site, [tests[1], tests[2], tests[0]])
  })
}

test "a page of a list has 50 tests, unless its limit is another from 1 to 200" {
  with_server(() => {
    (ann, _, site) = staffed_site()
    strings = List.filled_by(51, i => "S{i.zero_pad(2)}")
    for string in strings { _ = upload(ann, site, passing_form(string)) }

    first_page = ann.get("{site}/tests")
    last_page = ann.get("{site}/tests?from={first_page.text_at("next")}")
    expect listed(first_page) == strings[..50].map(string => "{string} 2027")
    expect listed(last_page) == ["S50 2027"] and last_page.json_at("next") == "null"
    expect [200, 0, 201].map(limit => ann.get("{site}/tests?limit={limit}").status())
      == [200, 400, 400]
  })
}

test "a name that's pasted with a space doesn't hide a test from its string's history" {
  with_server(() => {
    (ann, _, site) = staffed_site()
    _ = upload(ann, site, fields("A ", rate: "3") + file(run_in(2025)))
    _ = upload(ann, site, fields("A\u{a0}", rate: "3") + file(run_in(2026)))
    expect listed(ann.get("{site}/tests?string={each("A", "A%20")}")) == ["A 2025", "A 2026"]
  })
}

// Each kind of space, including those that have no width.
fn blanks() -> List<Text> {
  chars = List.filled_by(0x10000, code => u32(code)).filter_map(code => Char.of(code))
  chars.map(char => "{char}").filter(text => text.is_blank())
}

test "whatever blanks are around a string's name, it's the same string everywhere" {
  with_server(() => {
    (ann, _, site) = staffed_site()
    first = upload(ann, site, passing_form("A 1"))
    sheet = ann.get("{site}/history.csv").body
    for blank in blanks() {
      name = "{blank}A 1 {blank}"
      expect upload(ann, site, passing_form(name)).body == first.body
      expect listed(ann.get("{site}/tests?string={name.percent_encode()}")) == ["A 1 2027"]
      expect ann.get("{site}/history.csv?string={name.percent_encode()}").body == sheet
    }

    expect listed(ann.get("{site}/tests?string=A1")) == []
  })
}

test "a cursor from another site's history shows nothing of that site" {
  with_server(() => {
    people = [sign_up("ann"), sign_up("bo")]
    sites = people.map(owner => new_site(owner, "Depot"))
    for i in 0..2 {
      for year in [2025, 2026] {
        _ = upload(people[i], sites[i], fields("S{i}", rate: "3") + file(run_in(year)))
      }
    }

    // The store ignores a cursor from another range, and starts at the first page.
    for i in 0..2 {
      foreign = people[1 - i].get("{sites[1 - i]}/tests?limit=1").text_at("next")
      expect listed(people[i].get("{sites[i]}/tests?from={foreign}")) == ["S{i} 2025", "S{i} 2026"]
    }
  })
}

// With so few forms, a run often repeats one, and has tests of one string that began together.
type FormNumber = Int where 0 <= it < 6
type HistoryStep = send(FormNumber) | withdraw(u8) | restart
type HistorySteps = List<HistoryStep> where it.size <= 20

data ModelTest { form: FormNumber, place: (Text, Int), reply: Reply, is_withdrawn: Bool = false }

test "a history agrees with a plain list of uploads" (steps: HistorySteps) {
  set_time_limit(5m)
  with_server(() => {
    (ann, tom, site) = staffed_site()
    var model = List<ModelTest>()
    for step in steps {
      match step {
        :send(form) => {
          (string, year) = (if form < 4 { "A" } else { "B" }, 2025 + form % 2)
          reply = upload(tom, site, fields(string, rate: "3") + file(run_in(year) + "form {form}"))
          if model.first_where(test => test.form == form and not test.is_withdrawn) is some(first) {
            expect reply.status() == 200 and reply.body == first.reply.body
          } else {
            expect reply.status() == 201
            model.push(ModelTest { form, place: (string, year), reply })
          }
        }
        :withdraw(number) => if not model.is_empty() {
          edit chosen = model[Int(number) % model.size]
          expect ann.delete(path_of(site, chosen.reply)).status() == 204
          chosen.is_withdrawn = true
        }
        :restart => {
          power_loss()
          start([])
        }
      }

      history = model.filter(test => not test.is_withdrawn).sorted_by(test => test.place)
      expect_history(ann, site, history.map(test => test.reply))
    }

    for test in model {
      expect ann.get(path_of(site, test.reply)).body == test.reply.body
    }
  })
}
