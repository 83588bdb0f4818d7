// These tests run the real server on a simulated network, disk and clock.
import json
import server/access_test { Customer }
import server/request_search
import server/scenarios { Reply, TestClient, anonymous, as_user }

fn with_server(scenario: fn()) { scenarios.run(main, scenario) }

fn sign_up(name: Str) -> TestClient {
  as_user(name).with_login(anonymous().post("/join", "name={name}&password={name}+password", :form))
}

test "a session lasts from logging in to logging out" with scenarios {
  with_server(() => {
    _ = sign_up("ann")
    login = anonymous().post("/login", "name=ann&password=ann+password", :form)
    ann = as_user("ann").with_login(login)
    expect ann.get("/sites").status() == 200
    expect ann.post("/logout", "").status() == 204
    expect ann.get("/sites").status() == 401
  })
}

test "a member creates a site, which needs a name" with scenarios {
  with_server(() => {
    ann = sign_up("ann")
    expect ann.post("/sites", `{"name":"Depot"}`).text_at("name") == "Depot"
    expect ann.post("/sites", `{"name":" "}`).status() == 400
    expect anonymous().post("/sites", `{"name":"Depot"}`).status() == 401
  })
}

// Creates a site, and returns its path.
fn new_site(owner: TestClient, name: Str) -> Text {
  "/sites/{owner.post("/sites", json.object().put("name", name).finish()).text_at("id")}"
}

fn add_technician(owner: TestClient, site: Str, name: Str) -> Reply {
  owner.post("{site}/technicians", json.object().put("name", name).finish())
}

test "a technician sees a site from when its owner adds them until they're removed" with scenarios {
  with_server(() => {
    (ann, bo) = (sign_up("ann"), sign_up("bo"))
    site = new_site(ann, "Depot")
    expect bo.get(site).status() == 404

    bo_id = add_technician(ann, site, "bo").text_at("id")
    expect bo.get(site).text_at("owner.name") == "ann"
    expect bo.get("/sites").text_at("sites.0.role") == "technician"
    expect ann.get("/sites").text_at("sites.0.role") == "owner"

    expect ann.delete("{site}/technicians/{bo_id}").status() == 204
    expect ann.delete("{site}/technicians/{bo_id}").status() == 404
    expect bo.get(site).status() == 404 and bo.get("/sites").int_at("sites.size") == 0
  })
}

test "only the owner chooses technicians, from members who aren't there yet" with scenarios {
  with_server(() => {
    (ann, bo, _) = (sign_up("ann"), sign_up("bo"), sign_up("cy"))
    site = new_site(ann, "Depot")
    bo_id = add_technician(ann, site, "bo").text_at("id")
    expect add_technician(bo, site, "cy").status() == 403
    expect bo.delete("{site}/technicians/{bo_id}").status() == 403
    expect add_technician(ann, site, "nobody").status() == 422
    expect add_technician(ann, site, each("ann", "bo")).status() == 409
    expect ann.get(site).int_at("technicians.size") == 1
  })
}

// The next two tests find each route by themselves, starting from what this sets up.
fn set_up_customer(name: Str) -> Customer {
  (owner, technician, spare) = (sign_up(name), sign_up("{name}-tech"), sign_up("{name}-spare"))
  site = new_site(owner, "{name} depot")
  _ = add_technician(owner, site, "{name}-tech")
  spare_id = add_technician(owner, site, "{name}-spare").text_at("id")
  Customer {
    people: [owner, technician],
    refused: [(technician, "POST DELETE /sites/:site/technicians/*")],
    leavers: [(spare, owner.new_request("DELETE", "{site}/technicians/{spare_id}", ""))],
  }
}

test "each route keeps customers apart" with scenarios {
  set_time_limit(5m)

  // A technician may work for several owners, so an owner may name any member.
  any_member = access_test.Exception.shared_input("POST /sites/:site/technicians", "name")
  access_test.run(with_server, set_up_customer, [any_member])
}

test "no sequence of requests breaks a rule" (seed: request_search.Seed) with scenarios {
  request_search.run(with_server, seed, set_up_customer)
}
