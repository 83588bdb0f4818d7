// The members and sites that a scene starts with.
import json
import server/scenarios { Reply, TestClient, anonymous, as_user }

pub fn sign_up(name: Str) -> TestClient {
  as_user(name).with_login(anonymous().post("/join", "name={name}&password={name}+password", :form))
}

pub fn in_browser(client: TestClient) -> TestClient {
  client.with_header("accept", "text/html,*/*;q=0.8")
}

// Creates a site, and returns its path.
pub fn new_site(owner: TestClient, name: Str) -> Text {
  "/sites/{owner.post("/sites", json.object().put("name", name).finish()).text_at("id")}"
}

pub fn add_technician(owner: TestClient, site: Str, name: Str) -> Reply {
  owner.post("{site}/technicians", json.object().put("name", name).finish())
}

// Returns Ann, her technician Tom, and her site.
pub fn staffed_site() -> (TestClient, TestClient, Text) {
  (ann, tom) = (sign_up("ann"), sign_up("tom"))
  site = new_site(ann, "Depot")
  _ = add_technician(ann, site, "tom")
  (ann, tom, site)
}
