// Who may do what. A site's owner and technicians may see it and its tests, and add tests. Only the
// owner withdraws tests and chooses the technicians, though one may leave.
import error
import server/http { SignedIn }
import server/private_rows { Private, Reader }
import server/saved_state { Tx }
import ./state { Site, State, Test }

pub type Role = owner | technician

// The role of a member whom the site admits.
pub fn role_at(site: Site, member: Str) -> Role {
  if site.owner == member { :owner } else { :technician }
}

// Someone who has been let into a site.
pub check Viewer { pub readonly site: Site, member: Text, role: Role, reader: Reader }

// Anyone else gets 404, as if the site didn't exist.
fn admit(state: State, member: Str, site_id: Str) -> Viewer {
  site = error.found(state.site_of(member, site_id))
  Viewer { role: role_at(site, member), site, member, reader: private_rows.read_as(site_id) }
}

pub fn viewer_for(state: State, caller: SignedIn<Text>, site_id: Str) -> Viewer {
  claim succeeds == (state.site_of(caller.id, site_id) is not none)
  claim if succeeds { result.reader.owner == site_id }

  admit(state, caller.id, site_id)
}

// The same inside a change, for the member whom `State.rules` holds to account for it.
pub fn writer_for(state: State, tx: Tx, site_id: Str) -> Viewer {
  claim succeeds == (state.site_of(tx.user_id, site_id) is not none)
  claim if succeeds { result.reader.owner == site_id }

  admit(state, tx.user_id, site_id)
}

pub fn Viewer.may_manage(self) -> Bool { @role is :owner }

pub fn Viewer.site_to_manage(self) -> Site {
  if not @may_manage() {
    fail error.forbidden("only the site's owner may do this", code: "not_owner")
  }

  @site
}

pub fn Viewer.site_to_remove_from(self, technician: Str) -> Site {
  if technician == @member { @site } else { @site_to_manage() }
}

// Returns none for another site's test.
pub fn Viewer.read_test(self, stored: Private<Test>) -> Test? {
  claim if result is not none { stored.owner == @reader.owner }

  stored.read(@reader)
}

pub fn Viewer.test(self, state: State, id: Str) -> Test {
  error.found(@read_test(error.found(state.saved_test(@reader.owner, id))))
}

// A technician is refused whatever the id.
pub fn Viewer.test_to_withdraw(self, state: State, id: Str) -> Test {
  _ = @site_to_manage()
  @test(state, id)
}
