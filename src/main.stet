// A service that publishes puzzle levels. NOTES.md lists the rules that must always hold.
import cores
import settings
import system
import server/auth
import server/config
import server/http
import server/members
import server/saved_state
import ./access
import ./accounts
import ./designer
import ./history
import ./levels
import ./packs
import ./previewing
import ./privacy
import ./records
import ./replays
import ./solutions
import ./state { database }
import ./trials

// A level's solutions are replayed in a read, which keeps nobody waiting, and never in a change.
claim before replays.Replays.new(_, _, _) inside saved_state.Database.read { true }
claim before previewing.effect_on(_, _, _) inside saved_state.Database.read { true }

fn add_routes(edit router: http.Router<Text>) {
  claim before http.Router.adds(_, route, _) {
    route.entry is :staff or privacy.is_open_route(route.text)
  }

  accounts.add_routes(edit router)
  history.add_routes(edit router)
  levels.add_routes(edit router)
  packs.add_routes(edit router)
  records.add_routes(edit router)
  solutions.add_routes(edit router)
  trials.add_routes(edit router)
  router.health("/healthz", () => true)
}

fn sign_in(request: http.SignInRequest) -> auth.SignIn<Text> {
  members.identify_caller(request, database.members())
}

fn main() {
  system.private_file_modes()  // so that this machine's other users can't read what it saves
  host = settings.host("HOST") else "127.0.0.1"
  port = settings.port("PORT") else 8080
  http_config = http.Config {
    max_body: 65_536,
    staff_role: access.designer_role,
    logged_params: ["id"],
  }

  // Check the settings first, since opening the data may upgrade it, and that can't be undone.
  http_config.validate(host)
  login = designer.login_from_settings()
  with saved_state.Store = database.open() {
    designer.set_up(login)
    cores.each(config.core_count(port), _ => {
      http.serve(
        host,
        port,
        http_config,
        sign_in,
        http.coded_errors,
        add_routes,
        store: database.upkeep(),
      )
    })
  }
}
