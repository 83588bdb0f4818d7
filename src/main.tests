// Runs the real server on a simulated network, disk and clock, and tries every route as every kind
// of caller. Each other subject has its file in scenes/, and what those share is in helpers/.
import server/access_test { Customer }
import server/request_search
import server/scenarios { anonymous }
import server/two_worlds
import ./helpers/forms { passing_form, upload }
import ./helpers/people { add_technician, new_site, sign_up }

pub fn with_server(scenario: fn()) { scenarios.run(main, scenario) }

// The same, but a site only has room for this many bytes of recordings.
pub fn with_room_for(bytes: Size, scenario: fn()) {
  scenarios.run(() => serve_with_room_for(bytes), scenario)
}

fn serve_with_room_for(bytes: Size) -> u8 {
  serve(bytes) catch failure { panic("the server failed: {failure}") }
  0
}

test "nobody outside a site can tell that it has a test" with scenarios {
  set_time_limit(5m)
  two_worlds.run(with_server, worlds => {
    (ann, bo) = (sign_up("ann"), set_up_customer("bo").people[0])
    site = new_site(ann, "Depot")
    _ = worlds.secretly(
      owner: ann,
      outsiders: [bo, anonymous()],
      () => upload(ann, site, passing_form("A")),
    )
  })
}

test "nobody outside a site can tell that it exists" with scenarios {
  set_time_limit(5m)
  two_worlds.run(with_server, worlds => {
    (ann, bo) = (sign_up("ann"), sign_up("bo"))
    site =
      worlds.secretly(owner: ann, outsiders: [bo], () => ann.post("/sites", `{"name":"Depot"}`))
    expect upload(bo, "/sites/{site.text_at("id")}", passing_form("A")).status() == 404
  })
}

// The next two tests find each route by themselves, starting from what this sets up.
fn set_up_customer(name: Str) -> Customer {
  (owner, technician, spare) = (sign_up(name), sign_up("{name}-tech"), sign_up("{name}-spare"))
  site = new_site(owner, "{name} depot")
  _ = add_technician(owner, site, "{name}-tech")
  spare_id = add_technician(owner, site, "{name}-spare").text_at("id")
  _ = upload(technician, site, passing_form("{name} string"))
  Customer {
    people: [owner, technician],
    refused: [
      (technician, "POST DELETE /sites/:site/technicians/*"),
      (technician, "DELETE /sites/:site/tests/:id"),
      (technician, "GET POST /sites/:site/tests/:id/withdraw"),
    ],
    leavers: [(spare, owner.new_request("DELETE", "{site}/technicians/{spare_id}", ""))],
  }
}

test "each route keeps customers apart" with scenarios {
  set_time_limit(5m)

  // A technician may work for several owners, so an owner may name any member.
  any_member = access_test.Exception.shared_input("POST /sites/:site/technicians", "name")
  access_test.run(with_server, set_up_customer, [any_member])
}

test "no sequence of requests breaks a rule" (seed: request_search.Seed) with scenarios {
  request_search.run(with_server, seed, set_up_customer)
}
