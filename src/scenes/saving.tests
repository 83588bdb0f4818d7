// Uploads that are slow, crowded, over a quota or cut short by a fault.
import codec
import multipart
import sha256
import tasks
import server/scenarios { TestClient, power_loss, set_disk_fault, start, wait, write_bytes }
import ../helpers/forms { fields, file, passing_form, upload }
import ../helpers/people { new_site, staffed_site }
import ../helpers/recordings { passing, run_in }
import ../helpers/replies { listed, path_of }
import ../main { with_room_for, with_server }
import ../uploads

with scenarios

test "a technician who's removed or leaves during an upload adds nothing" {
  with_server(() => {
    (ann, tom, site) = staffed_site()
    tom_id = ann.get(site).text_at("technicians.0.id")
    remover = each(ann, tom)
    statuses = tasks.map_index(2, i => {
      if i == 0 {
        return upload(tom.with_slow_body(10s), site, passing_form("A")).status()
      }

      wait(5s)
      remover.delete("{site}/technicians/{tom_id}").status()
    })

    expect statuses == [404, 204]
    expect ann.get("{site}/tests").int_at("tests.size") == 0
  })
}

// Sends a form's last bytes half a minute apart, and returns the reply. `with_slow_body` would
// pause for so long that the server took the client to be gone.
fn trickle_upload(client: TestClient, site: Str, minutes: Size) -> Text {
  form = multipart.encode(passing_form("A")) catch _ { panic("it's a good form") }
  var head =
    "POST {site}/tests HTTP/1.1\r\nhost: 127.0.0.1\r\ncontent-type: {form.content_type}\r\n"
  for (name, value) in client.headers { head.add("{name}: {value}\r\n") }
  head.add("content-length: {form.body.size}\r\n\r\n")

  slow_from = form.body.size - 2 * minutes
  var reply = write_bytes("slow", concat([head, form.body[..slow_from]]), 30s).bytes()
  for byte in form.body[slow_from..] {
    if reply.is_empty() { reply = write_bytes("slow", [byte], 30s).bytes() }
  }

  reply.utf8_lossy()
}

test "a form may take two hours to send, and no longer" {
  with_server(() => {
    (ann, _, site) = staffed_site()
    (minutes, status, saved) = each((119, 201, 1), (121, 504, 0))
    expect trickle_upload(ann, site, minutes).starts_with("HTTP/1.1 {status} ")
    expect ann.get("{site}/tests").int_at("tests.size") == saved
  })
}

test "one member has at most eight uploads under way" {
  with_server(() => {
    (ann, _, site) = staffed_site()
    statuses =
      tasks.map_index(9, i => upload(ann.with_slow_body(10s), site, passing_form("S{i}")).status())
    expect statuses.sorted() == List.filled(8, 201) + [429]
    expect upload(ann, site, passing_form("A")).status() == 201
  })
}

test "a grade and its whole recording outlast a power failure" {
  with_server(() => {
    (ann, _, site) = staffed_site()

    // This is too large to wait in memory, and isn't CSV after the test's end.
    recording = concat([passing, List.filled(400_000, u8(0xff))])
    graded = upload(ann, site, fields("A", rate: "3") + file(recording))
    power_loss()
    start([])
    expect ann.get(path_of(site, graded)).body == graded.body
    expect ann.get(graded.text_at("recording.url")).bytes() == recording
    expect graded.text_at("recording.sha256") == codec.hex(sha256.sha256(recording))
  })
}

test "a large upload to a full disk saves nothing, and works once there's room" {
  with_server(() => {
    (ann, _, site) = staffed_site()
    recording = passing + "\n".repeat(400_000)
    set_disk_fault(:full)
    expect upload(ann, site, fields("A", rate: "3") + file(recording)).status() == 507
    set_disk_fault(:ok)
    expect upload(ann, site, fields("A", rate: "3") + file(recording)).status() == 201
  })
}

test "whatever fails, every grade has its recording, and a retry doesn't add a test" {
  set_time_limit(5m)
  with_server(() => {
    (ann, _, site) = staffed_site()
    replies = simulate(
      () => tasks.map_index(
        2,
        i => upload(ann, site, fields("A", rate: "3") + file(run_in(2025 + i))),
      )
    )

    kept = ann.get("{site}/tests")
    for reply in replies {
      if reply.end is :status(201) { expect kept.contains(reply.text_at("id")) }
    }

    for i in 0..2 {
      retry = upload(ann, site, fields("A", rate: "3") + file(run_in(2025 + i)))
      expect ann.get(retry.text_at("recording.url")).body == run_in(2025 + i)
    }

    expect listed(ann.get("{site}/tests")) == ["A 2025", "A 2026"]
  })
}

expect uploads.max_bytes_per_site == 17_179_869_184  // 16 GiB

test "a site's recordings share one quota, whoever sends them" {
  with_room_for(2 * passing.size, () => {
    (ann, tom, site) = staffed_site()

    // Neither a repeat nor a refused recording takes any room.
    expect upload(ann, site, passing_form("A")).status() == 201
    expect upload(ann, site, passing_form("A")).status() == 200
    expect upload(ann, site, fields("A", rate: "3") + file(passing.replace("1.74", "1.75")))
        .status()
      == 422
    expect upload(tom, site, fields("B", rate: "3") + file(passing + "\n")).text_at("error")
      == "over_quota"
    expect upload(tom, site, passing_form("B")).status() == 201

    refused = upload(ann, site, passing_form("C"))
    expect refused.status() == 403 and refused.text_at("error") == "over_quota"
    expect upload(tom, site, passing_form("B")).status() == 200
    expect listed(ann.get("{site}/tests")) == ["A 2027", "B 2027"]
    expect upload(ann, new_site(ann, "Yard"), passing_form("C")).status() == 201
  })
}

test "uploads that race for a site's last room don't go over its quota" {
  with_room_for(2 * passing.size, () => {
    (ann, _, site) = staffed_site()
    _ = upload(ann, site, passing_form("A"))
    statuses = simulate(
      only: [],
      () => tasks.map_index(2, i => upload(ann, site, passing_form("S{i}")).status()),
    )
    expect statuses.sorted() == [201, 403]
    expect ann.get("{site}/tests").int_at("tests.size") == 2
  })
}

test "a withdrawn test's recording still takes room" {
  with_room_for(2 * passing.size, () => {
    (ann, tom, site) = staffed_site()
    for _ in 0..2 {
      expect ann.delete(path_of(site, upload(tom, site, passing_form("A")))).status() == 204
    }

    expect upload(tom, site, passing_form("A")).text_at("error") == "over_quota"
  })
}
