// The routes for sites.
import json { Json }
import server/http { Created, Reply, Request, Response, SignedIn }
import server/verbs { Verbs }
import ./state { database, Name, Site }

pub fn add_routes(edit router: http.Router<Text>) { router.write("POST /sites", create) }

data NewSite is Json { name: Name }
data SiteView is Json { id: Text, name: Text }

fn create(caller: SignedIn<Text>, request: Request, new: NewSite) -> Response {
  database.write(request, caller, (state, tx) => {
    id = tx.new_id()
    state.put_site(id, Site { name: new.name, owner: tx.user_id })
    Created(SiteView { id, name: new.name }).respond()
  })
}
