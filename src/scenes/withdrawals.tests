// Taking a test out of its site's history.
import tasks
import server/scenarios { Reply, anonymous, power_loss, start, wait }
import ../helpers/forms { fields, file, passing_form, upload }
import ../helpers/logs { each_minute_to }
import ../helpers/people { new_site, sign_up, staffed_site }
import ../helpers/recordings { passing }
import ../helpers/replies { expect_history, path_of, verdict }
import ../main { with_server }

with scenarios

test "a withdrawn test is gone from the history for good" {
  with_server(() => {
    (ann, tom, site) = staffed_site()
    mistake = upload(tom, site, fields("A", rate: "180") + file(each_minute_to(30).csv()))
    sound =
      upload(tom, site, fields("A", rate: "180") + file(each_minute_to(170, days_later: 1).csv()))
    expect verdict(mistake) == "201 replace 16.6" and verdict(sound) == "201 pass 94.4"

    (reader, query) = (each(ann, tom), each("", "?string=A"))
    expect_history(reader, site, [mistake, sound], query)
    expect ann.delete(path_of(site, mistake)).status() == 204
    expect_history(reader, site, [sound], query)

    power_loss()
    start([])
    expect_history(reader, site, [sound], query)
    expect ann.delete(path_of(site, mistake)).status() == 204
    expect_history(reader, site, [sound], query)
  })
}

test "only its site's owner withdraws a test" {
  with_server(() => {
    (ann, tom, site) = staffed_site()
    eve = sign_up("eve")
    (eves_site, anns_yard) = (new_site(eve, "Depot"), new_site(ann, "Yard"))
    test = upload(tom, site, fields("A", rate: "180") + file(each_minute_to(170).csv()))
    is_withdrawn = each(false, true)
    if is_withdrawn { expect ann.delete(path_of(site, test)).status() == 204 }

    made_up: List<Text> = ["{site}/tests/made-up", "{site}/tests/{"x".repeat(4_000)}"]
    for path in made_up + [path_of(site, test)] {
      refused = tom.delete(path)
      expect refused.status() == 403 and refused.text_at("error") == "not_owner"
      expect eve.delete(path).status() == 404 and anonymous().delete(path).status() == 401
    }

    expect eve.delete(path_of(eves_site, test)).status() == 404
    for path in made_up + [path_of(anns_yard, test)] { expect ann.delete(path).status() == 404 }
    expect_history(ann, site, if is_withdrawn { List<Reply>() } else { [test] })
  })
}

test "a withdrawn test and its recording are kept, for the site's people alone" {
  with_server(() => {
    (ann, tom, site) = staffed_site()
    test = upload(tom, site, passing_form("A"))
    expect ann.delete(path_of(site, test)).status() == 204

    // By now the store would have erased a file that no row holds.
    wait(48h, jumps: 10)
    power_loss()
    start([])
    for reader in [ann, tom] {
      expect reader.get(path_of(site, test)).body == test.body
      expect reader.get(test.text_at("recording.url")).body == passing
    }

    eve = sign_up("eve")
    for path in [path_of(site, test), path_of(new_site(eve, "Depot"), test)] {
      for part in ["", "/recording", "/report"] { expect eve.get(path + part).status() == 404 }
    }
  })
}

test "a test that's withdrawn from the wrong string leaves the right one's as it was" {
  with_server(() => {
    (ann, tom, site) = staffed_site()
    recording = each_minute_to(150).csv()
    (wrong, right) = (
      upload(tom, site, fields("B", rate: "180") + file(recording)),
      upload(tom, site, fields("A", rate: "180") + file(recording)),
    )
    expect verdict(wrong) == "201 watch 83.3" and verdict(right) == "201 watch 83.3"

    expect ann.delete(path_of(site, wrong)).status() == 204
    expect_history(ann, site, [], "?string=B")
    expect_history(ann, site, [right])
    expect ann.get(right.text_at("recording.url")).body == recording
    repeat = upload(tom, site, fields("A", rate: "180") + file(recording))
    expect repeat.status() == 200 and repeat.body == right.body
  })
}

test "a withdrawn test's form makes a new test, which later repeats get" {
  with_server(() => {
    (ann, tom, site) = staffed_site()
    recording = each_minute_to(170).csv()
    first = upload(tom, site, fields("A", rate: "180") + file(recording))
    expect ann.delete(path_of(site, first)).status() == 204
    second = upload(tom, site, fields("A", rate: "180") + file(recording))
    expect verdict(second) == "201 pass 94.4"

    if each(false, true) {
      power_loss()
      start([])
    }

    repeat = upload(tom, site, fields("A", rate: "180") + file(recording))
    expect repeat.status() == 200 and repeat.body == second.body
    expect ann.delete(path_of(site, first)).status() == 204
    expect_history(ann, site, [second])

    expect ann.delete(path_of(site, second)).status() == 204
    third = upload(tom, site, fields("A", rate: "180") + file(recording))
    expect third.status() == 201
    expect Set.of([first, second, third].map(test => test.text_at("id"))).size == 3
    expect_history(ann, site, [third])
  })
}

fn ids_in(list: Reply) -> List<Text> {
  List.filled_by(list.int_at("tests.size"), i => list.text_at("tests.{i}.id"))
}

test "withdrawals leave a list's pages full, and an earlier `next` working" {
  with_server(() => {
    (ann, tom, site) = staffed_site()
    ids = List.filled_by(
      5,
      i => upload(
        tom,
        site,
        fields("A", rate: "180") + file(each_minute_to(170, days_later: i).csv()),
      ).text_at("id"),
    )
    list = "{site}/tests?limit=2{each("", "&string=A")}"
    earlier = ann.get(list)
    expect ids_in(earlier) == [ids[0], ids[1]]

    for id in ids[1..3] { expect ann.delete("{site}/tests/{id}").status() == 204 }
    expect ids_in(ann.get("{list}&from={earlier.text_at("next")}")) == [ids[3], ids[4]]

    first_page = ann.get(list)
    last_page = ann.get("{list}&from={first_page.text_at("next")}")
    expect ids_in(first_page) == [ids[0], ids[3]]
    expect ids_in(last_page) == [ids[4]] and last_page.json_at("next") == "null"
  })
}

test "a form that's sent again as its test is withdrawn twice never brings it back" {
  with_server(() => {
    (ann, tom, site) = staffed_site()
    first = upload(tom, site, passing_form("A"))
    head_start = each(0ms, 10ms, 1s)  // With none, the withdrawals always win.
    replies = simulate(only: [], () => tasks.map_index(3, i => {
      if i == 0 { return upload(tom, site, passing_form("A")) }
      wait(head_start)
      ann.delete(path_of(site, first))
    }))

    expect replies[1].status() == 204 and replies[2].status() == 204
    resent = replies[0]
    if resent.status() == 200 {
      expect resent.body == first.body
      expect_history(ann, site, [])
    } else {
      expect resent.status() == 201 and resent.text_at("id") != first.text_at("id")
      expect_history(ann, site, [resent])
    }
  })
}

test "whatever fails, a withdrawal that got 204 holds, and no test is lost" {
  set_time_limit(5m)
  with_server(() => {
    (ann, tom, site) = staffed_site()
    (mistake, sound) = (upload(tom, site, passing_form("B")), upload(tom, site, passing_form("A")))
    reply = simulate(() => ann.delete(path_of(site, mistake)))
    if reply.end is :status(204) { expect_history(ann, site, [sound]) }

    expect ann.delete(path_of(site, mistake)).status() == 204
    expect_history(ann, site, [sound])
    for test in [mistake, sound] {
      expect ann.get(test.text_at("recording.url")).body == passing
    }
  })
}
