// The designer's account, whose name and password come from the server's settings.
import settings
import unicode
import server/account
import server/config
import server/members
import server/rules
import ./access
import ./state { database }

// DESIGNER_NAME and DESIGNER_PASSWORD. server/members doesn't let a password be compared outside a
// login, so `own_hash` is kept in the State for later starts to compare theirs with.
pub type Login { name: Text, password: settings.Secret, own_hash: Text }

// Returns none unless both are set. Fails if /join would refuse the password.
pub fn login_from_settings() -> Login? {
  name = "{try settings.text("DESIGNER_NAME")}"
  password = try settings.secret("DESIGNER_PASSWORD")
  own_hash = account.hash_env_password("DESIGNER_PASSWORD", account.PasswordRules {})
  if unicode.name_key("{password.expose()}") == unicode.name_key(name) {
    fail config.invalid("DESIGNER_PASSWORD", "it can't be the designer's name")
  }

  Login { name, password, own_hash }
}

// Makes the designer's account if it's new. If her password has changed, this replaces it and ends
// her sessions. An account that isn't a designer's is left alone.
pub fn set_up(given: Login?) {
  members.add_admin_from_env(
    "DESIGNER_NAME",
    "DESIGNER_PASSWORD",
    database,
    role: access.designer_role,
  )

  login = given else return
  member = database.members().by_name(login.name) else return
  if member.role < access.designer_role or has_given_password(member.id) { return }

  hash = members.hash_password("{login.password.expose()}", database)
  database.change(rules.no_caller(), (state, tx) => {
    tx.allow_when_full()
    members.set_password(edit tx, member.id, hash, members.allowed_by_app(), database)
    state.password_hashes.put(member.id, login.own_hash)
  })
}

// With no hash on file, her password may be a stolen one, so it counts as different.
fn has_given_password(member_id: Str) -> Bool {
  last = database.state().password_hashes.get(member_id) else return false
  account.hash_env_password_if_changed("DESIGNER_PASSWORD", account.PasswordRules {}, last) is none
}
