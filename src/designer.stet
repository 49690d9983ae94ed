// The designer's account, whose name and password come from the server's settings. A start goes in
// this order, so that a refused one changes no account:
//
// 1. `login_from_settings` checks the settings, before the data is opened.
// 2. `set_up` checks the name against the data, and then creates her account if it's missing.
// 3. It replaces her password if that has changed, and shuts out any other designer.
import settings
import unicode
import server/account
import server/config
import server/members
import server/rules
import server/saved_state { Tx }
import ./access
import ./state { database, State }

// The library's calls that check, compare or create from these take a setting's name, and read its
// value for themselves. So those calls can't be given a `Login`.
const name_setting = "DESIGNER_NAME"
const password_setting = "DESIGNER_PASSWORD"
const password_rules = account.PasswordRules {}

pub type Login { name: Text, password: settings.Secret, hash_for_starts: Text }

// Her password is stored as two hashes. server/members keeps one for logins, and lets nothing else
// read it. So `State.password_hashes` has another, for a later start to see whether it has changed.
data Hashes { for_logins: members.PasswordHash, for_starts: Text }

// Returns none unless the password is set. Fails if it has no name, or if /join would refuse it.
pub fn login_from_settings() -> Login? {
  password = try settings.secret(password_setting)
  given_name = settings.text(name_setting)
    else fail config.invalid(name_setting, "it has to be set along with DESIGNER_PASSWORD")
  name = "{given_name}"
  hash_for_starts = account.hash_env_password(password_setting, password_rules)
  if unicode.name_key("{password.expose()}") == unicode.name_key(name) {
    fail config.invalid(password_setting, "it can't be the designer's name")
  }

  Login { name, password, hash_for_starts }
}

pub fn set_up(given: Login?) {
  designers = designer_ids(database.members())
  if given is some(named) and not designers.is_empty() and designer_named(named.name) is none {
    fail config.invalid(name_setting, "the data has a designer, and this isn't her name")
  }

  // This never changes an existing account. So if a member has the name, there may be no designer.
  members.add_admin_from_env(name_setting, password_setting, database, role: access.designer_role)

  login = given else return
  id = designer_named(login.name) else return
  end_earlier_access(id, login, others: designers.filter(other => other != id))
}

// Leaves this login as the only one with a designer's rights. It's one change, so that a crash
// can't shut out the others and leave her with an earlier password.
fn end_earlier_access(id: Str, login: Login, others: [Text]) {
  replacement = hashes_if_changed(id, login)
  if replacement is none and others.is_empty() { return }
  database.change(rules.no_caller(), (state, tx) => {
    tx.allow_when_full()
    for other in others { shut_out(edit state, edit tx, other) }
    if replacement is some(hashes) { replace_password(edit state, edit tx, id, hashes) }
  })
}

// With no hash on file, her password may be a stolen one, so it counts as changed.
fn hashes_if_changed(id: Str, login: Login) -> Hashes? {
  if database.state().password_hashes.get(id) is some(last)
      and account.hash_env_password_if_changed(password_setting, password_rules, last) is none {
    return none
  }

  for_logins = members.hash_password("{login.password.expose()}", database)
  Hashes { for_logins, for_starts: login.hash_for_starts }
}

// This also ends her sessions.
fn replace_password(edit state: State, edit tx: Tx, id: Str, hashes: Hashes) {
  members.set_password(edit tx, id, hashes.for_logins, members.allowed_by_app(), database)
  state.password_hashes.put(id, hashes.for_starts)
}

// The account stays, as a player's with no password and no sessions.
fn shut_out(edit state: State, edit tx: Tx, id: Str) {
  allowed = members.allowed_by_app()
  members.set_role(edit tx, id, access.player_role, allowed, database)
  members.set_password(edit tx, id, members.no_password(), allowed, database)
  state.password_hashes.remove(id)
}

// Returns her id.
fn designer_named(name: Str) -> Text? {
  member = try database.members().by_name(name)
  if member.role >= access.designer_role { member.id } else { none }
}

// This reads a page at a time, since a full server has no room for a copy of all its members.
fn designer_ids(everyone: members.Members) -> List<Text> {
  var ids = List<Text>(), cursor = ""
  loop {
    page = everyone.list(after: cursor, limit: 200)
    for member in page.items {
      if member.role >= access.designer_role { ids.push(member.id) }
    }

    cursor = page.next else return ids
  }
}
