// Signing up, and logging in and out.
import server/http { Anyone, NoLimit, Request, Response, SignedIn }
import server/members
import server/verbs { Verbs }
import ./pages
import ./state { database }

pub fn add_routes(edit router: http.Router<Text>) {
  router.write("POST /logout", log_out)

  // These hash a password, so they get a longer time limit.
  router.with(members.slow, group => {
    group.write("POST /join", join)
    group.write("POST /login", log_in)
  })
}

// server/members limits the rate of these two itself.
fn join(_: Anyone<NoLimit>, request: Request) -> Response {
  if not pages.is_from_browser(request) { return members.sign_up_by_name(request, database) }
  login = members.login_in(request, "name")
  members.sign_up_and_log_in(request, login, database, (_, _) => http.redirect("/"))
}

fn log_in(_: Anyone<NoLimit>, request: Request) -> Response {
  if not pages.is_from_browser(request) { return members.log_in_by_name(request, database) }
  members.log_in(request, members.login_in(request, "name"), database, (_, _) => http.redirect("/"))
}

fn log_out(caller: SignedIn<Text>, request: Request) -> Response {
  response = if pages.is_from_browser(request) { http.redirect("/") } else { http.empty(204) }
  members.log_out(request, caller, database, response)
}
