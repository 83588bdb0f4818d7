// Which forms are repeats of one that was already saved.
import tasks
import server/scenarios
import ../helpers/forms { fields, file, passing_form, upload }
import ../helpers/people { new_site, staffed_site }
import ../helpers/recordings { passing }
import ../main { with_server }

with scenarios

test "a repeated form adds nothing, but one with other settings is graded anew" {
  with_server(() => {
    (ann, _, site) = staffed_site()
    (first, repeat) = (upload(ann, site, passing_form("A")), upload(ann, site, passing_form("A")))
    expect repeat.status() == 200 and repeat.body == first.body

    regraded = upload(ann, site, fields("A", rate: "4") + file(passing))
    expect regraded.status() == 201 and regraded.text_at("grade") == "replace"
    history = ann.get("{site}/tests")
    expect [0, 1].map(i => history.text_at("tests.{i}.grade")) == ["pass", "replace"]
    expect history.int_at("tests.size") == 2
  })
}

test "a recording that's sent again with the right end voltage gets its new grade" {
  with_server(() => {
    (ann, _, site) = staffed_site()
    mistaken = upload(ann, site, fields("A", rate: "3", end_volts: "1.86") + file(passing))
    expect mistaken.text_at("grade") == "replace"

    corrected = upload(ann, site, passing_form("A"))
    expect corrected.status() == 201 and corrected.text_at("grade") == "pass"
  })
}

test "a form is a repeat only if its site, string, settings and recording all match" {
  with_server(() => {
    (ann, _, site) = staffed_site()
    first = upload(ann, site, passing_form("A"))
    for form in [
      fields("a", rate: "3") + file(passing),
      fields("A", rate: "2") + file(passing),
      fields("A", rate: "3", end_volts: "1.750001") + file(passing),
      fields("A", rate: "3", interval_seconds: "60.001") + file(passing),
      fields("A", rate: "3") + file(passing + "unhooked"),
    ] {
      (new, repeat) = (upload(ann, site, form), upload(ann, site, form))
      expect new.status() == 201 and repeat.status() == 200 and repeat.body == new.body
    }

    expect upload(ann, new_site(ann, "Yard"), passing_form("A")).status() == 201

    // A shorter interval makes this recording's pauses into gaps, though it was graded before.
    too_short =
      upload(ann, site, fields("A", rate: "3", interval_seconds: "59.999") + file(passing))
    expect too_short.text_at("error") == "gap"

    respelled = upload(
      ann,
      site,
      fields(" A", rate: "03", end_volts: "1.750", interval_seconds: "60.0") + file(passing),
    )
    expect respelled.status() == 200 and respelled.body == first.body
    expect ann.get("{site}/tests").int_at("tests.size") == 6
  })
}

test "when two people send the same form at once, one test is saved" {
  with_server(() => {
    (ann, tom, site) = staffed_site()
    people = [ann, tom]
    replies =
      simulate(only: [], () => tasks.map_index(2, i => upload(people[i], site, passing_form("A"))))
    expect replies.map(reply => reply.status()).sorted() == [200, 201]
    expect replies[0].body == replies[1].body
  })
}
