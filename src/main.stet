// A service that grades battery discharge tests. NOTES.md lists the rules that must always hold.

import cores
import settings
import system
import server/attachments
import server/auth
import server/config
import server/http
import server/members
import server/private_rows
import server/saved_state
import ./access
import ./accounts
import ./history
import ./pages
import ./privacy
import ./sites
import ./state { database }
import ./uploads
import ./withdrawals

// A saved test can only be read for someone whom its site admits. That takes these claims, and
// those in access.stet and on `State.site_of`.
claim never uses private_rows.read_as except [access.viewer_for, access.writer_for]
claim never uses private_rows.Private.read_for_index except [state.TestIndexes.add_keys]

// The store is told to hold each site to 16 GiB of recordings. No test could fill that, so
// scenes/saving.tests tries the quota at a smaller size.
claim before saved_state.Database.open(_, options) {
  options.files.max_bytes_per_owner == 16 * 1_024 * 1_024 * 1_024
}

fn add_routes(edit router: http.Router<Text>) {
  accounts.add_routes(edit router)
  sites.add_routes(edit router)
  uploads.add_routes(edit router)
  history.add_routes(edit router)
  withdrawals.add_routes(edit router)
  pages.add_routes(edit router)
  router.health("/healthz", () => true)
}

fn sign_in(request: http.SignInRequest) -> auth.SignIn<Text> {
  members.identify_caller(request, database.members())
}

fn main() { serve(uploads.max_bytes_per_site) }

// HOSTS lists the names that the server answers to, and DATA is the folder for its data.
fn serve(max_bytes_per_site: Size) {
  system.private_file_modes()  // so that this machine's other users can't read what it saves
  host = settings.host("HOST") else "127.0.0.1"
  port = settings.port("PORT") else 8080
  http_config = http.Config { max_body: 65_536, logged_params: ["site", "id"] }

  options = saved_state.Options {
    // A browser's form can't send a bearer token, so sessions are kept in a cookie.
    members: members.Options { token_transport: :cookie },
    files: attachments.Options { max_bytes_per_owner: max_bytes_per_site },
  }

  // Check the settings first, since opening the data may upgrade it, and that can't be undone.
  http_config.validate(host)
  with saved_state.Store = database.open(options) {
    cores.each(config.core_count(port), _ => {
      http.serve(
        host,
        port,
        http_config,
        sign_in,
        pages.errors,
        add_routes,
        store: database.upkeep(),
      )
    })
  }
}
