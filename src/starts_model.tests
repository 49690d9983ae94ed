// A plain model of which passwords and tokens work, after any run of starts.
import server/scenarios { TestClient, as_user, checkpoint, power_loss, start }
import ./helpers { sign_up, try_password }

// Dee is the first designer, and Ann is a player. Rosalind is a designer once a start names her.
pub table Name | typed: Str | member: Str {
  dee          | "dee"      | "dee"
  capitals     | "DEE"      | "dee"
  second       | "rosalind" | "rosalind"
  player       | "ann"      | "ann"
  unset        | ""         | ""
}

pub table Password | typed: Str {
  first            | "dee password"
  second           | "another password"
  third            | "Another password"
  unset            | ""
  short            | "x"
  common           | "iloveyou"
  her_name         | "Rosalind"
}

pub data Start { name: Name, password: Password }

data Session { member: Text, client: TestClient, is_ended: Bool = false }

// The power fails before each start. After it, every password and token so far is tried.
pub fn compare(starts: [Start]) {
  var passwords = Map<Text, Text>.of_pairs([("dee", "dee password"), ("ann", "ann password")])
  var sessions: List<Session> = [Session { member: "ann", client: sign_up("ann") }]
  var is_running = true
  check_all(passwords, edit sessions)
  for Start { name, password } in starts {
    if is_running { power_loss() }
    since = checkpoint()
    start(["DESIGNER_NAME={name.typed}", "DESIGNER_PASSWORD={password.typed}"])
    is_weak = password is :short | :common or (password is :her_name and name is :second)
    is_running = name is :unset or not is_weak
    expect since.exit_codes().has(2) == not is_running
    if not is_running { continue }

    is_given = name is not :player | :unset and password is not :unset
    if is_given and passwords.get(name.member) != password.typed {
      passwords[name.member] = password.typed
      for edit session in sessions {
        if session.member == name.member { session.is_ended = true }
      }
    }

    check_all(passwords, edit sessions)
  }
}

fn check_all(passwords: Map<Text, Text>, edit sessions: List<Session>) {
  for session in sessions {
    expect session.client.get("/me/records").status() == if session.is_ended { 401 } else { 200 }
  }

  for member, own in passwords {
    reply = try_password(member, own)
    expect reply.int_at("role") == if member == "ann" { 0 } else { 2 }
    sessions.push(Session { member, client: as_user(member).with_login(reply) })
    for other in Password.all.filter(it => it is not :unset and it.typed != own) {
      expect try_password(member, other.typed).status() == 401
    }
  }
}
