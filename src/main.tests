// The ways to run the real server on a simulated network, disk and clock. The tests that use them
// are in scenes/, with a file for each subject.
import error
import server/account
import server/rules
import server/scenarios
import server/verbs { Verbs }
import ./helpers { designer_settings }

pub fn with_server(scene: fn()) { scenarios.run(main, settings: designer_settings, scene) }

pub fn with_no_designer(scene: fn()) { scenarios.run(main, scene) }

// Unlike `with_server`, this uses the test's `Arrivals`.
pub fn with_chosen_arrivals(scene: fn()) {
  scenarios.run(() => main(), settings: designer_settings, scene)
}

// The server runs as an earlier release, until the scene starts it with UPGRADED=1.
pub fn with_earlier_release(keeps_hash: Bool, scene: fn()) {
  given = if keeps_hash { designer_settings + ["KEEPS_HASH=1"] } else { designer_settings }
  scenarios.run(either_main, settings: given, scene)
}

fn either_main() -> u8 {
  if settings.has("UPGRADED") { return main() }
  earlier_main() catch _ { return 1 }
  0
}

// Starts as earlier releases did, where each new name became another designer. The first of them
// kept no `password_hashes`, and nor does this without KEEPS_HASH.
fn earlier_main() {
  with saved_state.Store = database.open() {
    members.add_admin_from_env("DESIGNER_NAME", "DESIGNER_PASSWORD", database, role: 2)
    if settings.has("KEEPS_HASH") and settings.text("DESIGNER_NAME") is some(name) {
      id = error.found(database.members().by_name("{name}")).id
      hash = account.hash_env_password("DESIGNER_PASSWORD", account.PasswordRules {})
      database.change(rules.no_caller(), (state, _) => state.password_hashes.put(id, hash))
    }

    http_config = http.Config { staff_role: 2 }
    http.serve(
      "127.0.0.1",
      8090,
      http_config,
      sign_in,
      routes: add_earlier_routes,
      store: database.upkeep(),
    )
  }
}

// Earlier releases let a name mix any letters.
fn add_earlier_routes(edit router: http.Router<Text>) {
  add_routes(edit router)
  router.with(members.slow, group => group.write("POST /earlier/join", join_with_any_name))
}

fn join_with_any_name(_: http.Anyone<http.NoLimit>, request: http.Request) -> http.Response {
  members.sign_up_by_name(request, database)
}
