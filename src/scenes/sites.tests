// Accounts, sites and their technicians.
import tasks
import server/scenarios { TestClient, anonymous, as_user, power_loss, start }
import ../helpers/forms { passing_form, upload }
import ../helpers/people { add_technician, new_site, sign_up, staffed_site }
import ../main { with_server }

with scenarios

test "a session lasts from logging in to logging out" {
  with_server(() => {
    _ = sign_up("ann")
    login = anonymous().post("/login", "name=ann&password=ann+password", :form)
    ann = as_user("ann").with_login(login)
    expect ann.get("/sites").status() == 200
    expect ann.post("/logout", "").status() == 204
    expect ann.get("/sites").status() == 401
  })
}

test "a member creates a site, which needs a name" {
  with_server(() => {
    ann = sign_up("ann")
    expect ann.post("/sites", `{"name":"Depot"}`).text_at("name") == "Depot"
    expect ann.post("/sites", `{"name":" "}`).status() == 400
    expect anonymous().post("/sites", `{"name":"Depot"}`).status() == 401
  })
}

test "a technician sees a site from when its owner adds them until they're removed" {
  with_server(() => {
    (ann, bo) = (sign_up("ann"), sign_up("bo"))
    site = new_site(ann, "Depot")
    expect bo.get(site).status() == 404

    bo_id = add_technician(ann, site, "bo").text_at("id")
    expect bo.get(site).text_at("owner.name") == "ann"
    expect bo.get("/sites").text_at("sites.0.role") == "technician"
    expect ann.get("/sites").text_at("sites.0.role") == "owner"

    expect ann.delete("{site}/technicians/{bo_id}").status() == 204
    expect ann.delete("{site}/technicians/{bo_id}").status() == 404
    expect bo.get(site).status() == 404 and bo.get("/sites").int_at("sites.size") == 0
  })
}

test "only the owner chooses technicians, from members who aren't there yet" {
  with_server(() => {
    (ann, tom, site) = staffed_site()
    _ = sign_up("cy")
    ann_id = ann.get(site).text_at("owner.id")
    expect add_technician(tom, site, each("cy", "tom")).status() == 403
    expect tom.delete("{site}/technicians/{each(ann_id, "nobody")}").status() == 403
    expect ann.delete("{site}/technicians/{ann_id}").status() == 404
    expect add_technician(ann, site, "nobody").status() == 422
    expect add_technician(ann, site, each("ann", "tom")).status() == 409
    expect ann.get(site).int_at("technicians.size") == 1
  })
}

test "a technician can leave a stranger's site, and their tests stay" {
  with_server(() => {
    (ann, mal, bob, _) = (sign_up("ann"), sign_up("mal"), sign_up("bob"), sign_up("cy"))
    (real, fake) = (new_site(ann, "Depot"), new_site(mal, "Depot"))
    bob_id = add_technician(ann, real, "bob").text_at("id")
    cy_id = add_technician(ann, real, "cy").text_at("id")
    _ = add_technician(mal, fake, "bob")
    uploaded = upload(bob, fake, passing_form("A"))

    expect bob.delete("{fake}/technicians/{bob_id}").status() == 204
    if each(false, true) {
      power_loss()
      start([])
    }

    expect bob.get(fake).status() == 404 and upload(bob, fake, passing_form("B")).status() == 404
    expect bob.delete("{fake}/technicians/{bob_id}").status() == 404
    expect bob.get("/sites").int_at("sites.size") == 1 and not bob.get("/").contains(fake)
    expect mal.get("{fake}/tests").json_at("tests.0") == uploaded.body

    expect bob.delete("{real}/technicians/{cy_id}").status() == 403
    expect bob.get(real).int_at("technicians.size") == 2
  })
}

test "technicians who leave while the owner adds and removes people undo nothing" {
  with_server(() => {
    (ann, bo, cy, _) = (sign_up("ann"), sign_up("bo"), sign_up("cy"), sign_up("di"))
    site = new_site(ann, "Depot")
    paths =
      ["bo", "cy"].map(name => "{site}/technicians/{add_technician(ann, site, name).text_at("id")}")
    statuses = simulate(only: [], () => tasks.map_index(4, i => match i {
      0 => bo.delete(paths[0]).status()
      1 => ann.delete(paths[0]).status()
      2 => cy.delete(paths[1]).status()
      else => add_technician(ann, site, "di").status()
    }))

    expect statuses.sorted() == [201, 204, 204, 404]
    left = ann.get(site)
    expect left.int_at("technicians.size") == 1 and left.text_at("technicians.0.name") == "di"
  })
}

// The line of a member's home page that links to a site.
fn home_line(member: TestClient, site: Str) -> Text {
  lines = member.get("/").body.split_text("<p>").map(line => Text(line))
  lines.first_where(line => line.contains("{site}/upload")) else panic("the site isn't listed")
}

test "a stranger's site can't pose as a real one of the same name" {
  with_server(() => {
    (ann, mal, bob) = (sign_up("ann"), sign_up("mal"), sign_up("bob"))
    (real, fake) = (new_site(ann, "Depot"), new_site(mal, "Depot"))
    _ = add_technician(ann, real, "bob")
    _ = add_technician(mal, fake, "bob")
    expect home_line(bob, real).contains("ann") and home_line(bob, fake).contains("mal")
    expect [0, 1].map(i => bob.get("/sites").text_at("sites.{i}.owner_name")) == ["ann", "mal"]
  })
}

test "wherever a member picks a site, it has its true owner, whatever it's called" {
  with_server(() => {
    names = ["ann", "mal", "<i>"]
    people = names.map(name => sign_up(name))
    var sites = List<(Text, Text)>()
    for i, owner in people {
      for title in ["Depot", "Depot, owned by <b>ann</b>"] {
        site = new_site(owner, title)
        for name in names { _ = add_technician(owner, site, name) }
        sites.push((site, names[i]))
      }
    }

    for member in people {
      list = member.get("/sites")
      for i, (site, owner) in sites {
        expect site.ends_with(list.text_at("sites.{i}.id"))
        expect list.text_at("sites.{i}.owner_name") == owner

        // Only the owner's name is in bold, so a site's name can't imitate it.
        bold = "<b>{owner.replace("<", "&lt;").replace(">", "&gt;")}</b>"
        for page in [home_line(member, site), member.get("{site}/upload").body] {
          expect page.contains(bold) and page.count("<b>") == 1
        }
      }
    }
  })
}
