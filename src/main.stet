// A service that says whether a version of a dataset meets its contract. NOTES.md lists what must
// always hold, and README.md says how each of those rules is checked.
import cores
import settings
import system
import server/auth
import server/cached
import server/config
import server/http
import server/members
import server/saved_state
import server/saved_state_disk
import ./accounts
import ./dashboard
import ./datasets
import ./definitions
import ./judging
import ./keys
import ./previews
import ./state { database }
import ./verdicts
import ./versions

// No route has a way to a verdict that goes round the last look at its contract.
claim never uses judging.Subject.judge except [judging.current_each]
claim never uses cached.any_answer except [judging.current_each]

pub fn add_routes(edit router: http.Router<Text>) {
  accounts.add_routes(edit router)
  definitions.add_routes(edit router)
  datasets.add_routes(edit router)
  previews.add_routes(edit router)
  keys.add_routes(edit router)
  versions.add_routes(edit router)
  verdicts.add_routes(edit router)
  dashboard.add_routes(edit router)
  router.health("/healthz", () => true)
}

pub fn sign_in(request: http.SignInRequest) -> auth.SignIn<Text> {
  members.identify_caller(request, database.members())
}

pub fn main() {
  system.private_file_modes()  // so that this machine's other users can't read what it saves
  host = settings.host("HOST") else "127.0.0.1"
  port = settings.port("PORT") else 8080
  http_config = http.Config {
    max_body: 65_536,
    logged_params: ["name", "dataset", "version", "id"],
  }

  // Check the settings first, since opening the data may upgrade it, and that can't be undone.
  http_config.validate(host)

  // Sessions are cookies, because a browser's event stream can't send a bearer token.
  options = saved_state.Options { members: members.Options { token_transport: :cookie } }
  with saved_state.Store = saved_state_disk.open(database, options) {
    cores.each(config.core_count(port), _ => {
      http.serve(
        host,
        port,
        http_config,
        sign_in,
        http.coded_errors,
        add_routes,
        store: database.upkeep(),
      )
    })
  }
}
