// A plain model of which passwords and tokens work, after any run of starts.
import server/scenarios { TestClient, as_user, checkpoint, power_loss, start }
import ./helpers { log_in, new_tester, sign_up, try_password }

// Dee is the first designer, and an earlier release may have made Rosalind another. Ann is a
// player, and Tess is a tester.
pub table Name | typed: Str | member: Str {
  dee          | "dee"      | "dee"
  capitals     | "DEE"      | "dee"
  second       | "rosalind" | "rosalind"
  player       | "ann"      | "ann"
  tester       | "tess"     | "tess"
  unset        | ""         | ""
}

pub table Password | typed: Str {
  first            | "dee password"
  second           | "another password"
  third            | "Another password"
  unset            | ""
  short            | "x"
  common           | "iloveyou"
  her_name         | "Rosalind"
}

pub data Start { name: Name, password: Password }

// A former designer has no password.
data Account { role: Int, password: Text? }

data Session { member: Text, client: TestClient, is_ended: Bool = false }

// Each of the `designers` begins with the first password. The power fails before each start. After
// it, every password and token so far is tried.
pub fn compare(designers: [Text], starts: [Start]) {
  var accounts = Map.of(designers, name => (name, Account { role: 2, password: "dee password" }))
  accounts["ann"] = Account { role: 0, password: "ann password" }
  accounts["tess"] = Account { role: 1, password: "tess password" }
  var sessions: List<Session> = [
    Session { member: "ann", client: sign_up("ann") },
    Session { member: "tess", client: new_tester(log_in("dee"), "tess") },
  ]
  var is_running = true
  check_all(accounts, edit sessions)

  // The last start shows whether one that stopped changed anything.
  for Start { name, password } in starts + [Start { name: :unset, password: :unset }] {
    if is_running { power_loss() }
    since = checkpoint()
    start(["DESIGNER_NAME={name.typed}", "DESIGNER_PASSWORD={password.typed}"])
    is_weak = password is :short | :common or (password is :her_name and name is :second)
    is_running = password is :unset or (accounts.get(name.member)?.role == 2 and not is_weak)
    expect since.exit_codes().has(2) == not is_running
    if not is_running { continue }

    // No other password has a designer's rights any more, and nor has a token that one gave.
    for member in designers {
      now = if member == name.member {
        Account { role: 2, password: password.typed }
      } else {
        Account { role: 0, password: none }
      }

      if password is :unset or accounts.get(member) == now { continue }
      accounts[member] = now
      for edit session in sessions {
        if session.member == member { session.is_ended = true }
      }
    }

    check_all(accounts, edit sessions)
  }
}

fn check_all(accounts: Map<Text, Account>, edit sessions: List<Session>) {
  for session in sessions {
    expect session.client.get("/me/records").status() == if session.is_ended { 401 } else { 200 }
  }

  for member, account in accounts {
    reply = try_password(member, account.password else continue)
    expect reply.int_at("role") == account.role
    sessions.push(Session { member, client: as_user(member).with_login(reply) })
  }

  for member in ["dee", "rosalind", "ann", "tess"] {
    own = accounts.get(member)?.password
    for other in Password.all.filter(it => it is not :unset and own != it.typed) {
      expect try_password(member, other.typed).status() == 401
    }
  }
}
