// The routes by which a site's owner takes a mistaken test out of its history.
import server/http { Request, Response, SignedIn }
import server/verbs { Verbs }
import ./access
import ./state { database }

pub fn add_routes(edit router: http.Router<Text>) {
  router.write("DELETE /sites/:site/tests/:id", delete)
  router.write("POST /sites/:site/tests/:id/withdraw", confirm)  // A form can't send a DELETE.
}

fn delete(caller: SignedIn<Text>, request: Request, site: Str, id: Str) -> Response {
  withdraw(caller, request, site, id, http.empty(204))
}

fn confirm(caller: SignedIn<Text>, request: Request, site: Str, id: Str) -> Response {
  withdraw(caller, request, site, id, http.redirect("/"))
}

fn withdraw(
  caller: SignedIn<Text>,
  request: Request,
  site: Str,
  id: Str,
  reply: Response,
) -> Response {
  database.write(request, caller, (state, tx) => {
    _ = access.writer_for(state, tx, site).test_to_withdraw(state, id)
    state.withdraw(site, id)
    reply
  })
}
