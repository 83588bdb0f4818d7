// Who may do what. A site's owner and technicians may see it and its tests, and add tests. Only the
// owner chooses the technicians.
import error
import server/http { SignedIn }
import ./state { Site, State }

pub type Role = owner | technician

// The role of a member whom the site admits.
pub fn role_at(site: Site, member: Str) -> Role {
  if site.owner == member { :owner } else { :technician }
}

// Someone who has been let into a site.
pub check Viewer { pub readonly site: Site, role: Role }

// Anyone else gets 404, as if the site didn't exist.
pub fn viewer_for(state: State, caller: SignedIn<Text>, site_id: Str) -> Viewer {
  claim succeeds == (state.site_of(caller.id, site_id) is not none)

  site = error.found(state.site_of(caller.id, site_id))
  Viewer { role: role_at(site, caller.id), site }
}

pub fn Viewer.site_to_manage(self) -> Site {
  if @role is not :owner {
    fail error.forbidden("only the site's owner may do this", code: "not_owner")
  }

  @site
}
