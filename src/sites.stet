// The routes for sites and their technicians.
import error
import json { Json }
import server/http { Created, Reply, Request, Response, SignedIn }
import server/verbs { Verbs }
import ./access { Role }
import ./paging { Paging }
import ./state { database, member_name, Name, Site }

pub fn add_routes(edit router: http.Router<Text>) {
  router.write("POST /sites", create)
  router.read("GET /sites", list)
  router.read("GET /sites/:site", show)
  router.write("POST /sites/:site/technicians", add_technician)
  router.write("DELETE /sites/:site/technicians/:id", remove_technician)
}

data Named is Json { name: Name }
data SiteSummary is Json { id: Text, name: Text, role: Role }

fn create(caller: SignedIn<Text>, request: Request, new: Named) -> Response {
  database.write(request, caller, (state, tx) => {
    id = tx.new_id()
    state.add_site(id, Site { name: new.name, owner: tx.user_id })
    Created(SiteSummary { id, name: new.name, role: :owner }).respond()
  })
}

data ListedSite { id: Text, name: Text, role: Role, owner_name: Text }
data SiteList { sites: List<ListedSite>, next: Text? }
SiteList is Json { writes_null = true }

fn list(caller: SignedIn<Text>, request: Request, paging: Paging) -> SiteList {
  page = database.read(request, state => state.sites_of(caller.id, paging.from, paging.limit))
  sites = page.items.map(((id, site)) => {
    role = access.role_at(site, caller.id)
    ListedSite { id, name: site.name, role, owner_name: member_name(site.owner) }
  })

  SiteList { sites, next: page.next }
}

data Person is Json { id: Text, name: Text }
data SiteDetails is Json { id: Text, name: Text, owner: Person, technicians: List<Person> }

fn person(id: Str) -> Person { Person { id, name: member_name(id) } }

fn show(caller: SignedIn<Text>, site: Str) -> SiteDetails {
  found = access.viewer_for(database.state(), caller, site).site
  SiteDetails {
    id: site,
    name: found.name,
    owner: person(found.owner),
    technicians: found.technicians.map(id => person(id)),
  }
}

fn add_technician(caller: SignedIn<Text>, request: Request, site: Str, wanted: Named) -> Response {
  database.write(request, caller, (state, tx) => {
    var managed = access.writer_for(state, tx, site).site_to_manage()
    member = tx.members.by_name(wanted.name)
      else fail error.new(422, "nobody has signed up with that name", code: "no_such_member")
    if managed.admits(member.id) {
      fail error.conflict("they're already at this site", code: "already_added")
    }

    managed.technicians.push(member.id)
    state.put_site(site, managed)
    Created(Person { id: member.id, name: member.name }).respond()
  })
}

fn remove_technician(caller: SignedIn<Text>, request: Request, site: Str, id: Str) -> Response {
  database.write(request, caller, (state, tx) => {
    var managed = access.writer_for(state, tx, site).site_to_remove_from(id)
    _ = error.found(managed.technicians.find(id))
    managed.technicians.retain(technician => technician != id)
    state.put_site(site, managed)
    tx.allow_when_full()
    http.empty(204)
  })
}
