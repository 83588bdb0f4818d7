// Proofs that someone outside a site learns nothing by asking for it or for a test. Nothing calls
// these. Each asks twice, with a secret changed in between, and compares the answers.
import error
import server/http { SignedIn }
import server/private_rows { Private }
import ./access
import ./state { Site, State, Test }

type Answer<T> = given(T) | refused(error.Error)

fn answer<T>(ask: fn() -> T fails error.Error) -> Answer<T> {
  :given(ask() catch failure { return :refused(failure) })
}

// This doesn't call `Site.admits`, or a mistake there would change the rule along with the code.
fn is_outsider(site: Site, caller: SignedIn<Text>) -> Bool {
  site.owner != caller.id and not site.technicians.has(caller.id)
}

// An outsider is turned away from a site exactly as if it didn't exist.
pub fn hides_site(
  edit state: State,
  caller: SignedIn<Text>,
  site_id: Str,
  site: Site,
) -> ProofOnly<Bool> fails nothing {
  claim result

  was_admitted = state.site_of(caller.id, site_id) is not none
  if was_admitted or not is_outsider(site, caller) { return proof_only(true) }
  before = answer(() => access.viewer_for(state, caller, site_id).site)
  state.put_site(site_id, site)
  after = answer(() => access.viewer_for(state, caller, site_id).site)
  proof_only(identical(before, after) and after is :refused(_))
}

// Whichever test an outsider asks for, even through a site of their own, it makes no difference
// that another site has a test, what's in it, or whether it was withdrawn. The JSON, the report and
// the download all ask so.
pub fn hides_test(
  edit state: State,
  caller: SignedIn<Text>,
  asked: (Text, Text),
  secret_key: (Text, Text),
  secret: Private<Test>,
  is_withdrawn: Bool,
) -> ProofOnly<Bool> fails nothing {
  claim result

  if state.site_of(caller.id, secret_key.0) is not none { return proof_only(true) }
  before = answer(() => access.viewer_for(state, caller, asked.0).test(state, asked.1))
  if is_withdrawn {
    state.tests.remove(secret_key)
    state.withdrawn.put(secret_key, secret)
  } else {
    state.tests.put(secret_key, secret)
  }

  after = answer(() => access.viewer_for(state, caller, asked.0).test(state, asked.1))
  proof_only(identical(before, after))
}
