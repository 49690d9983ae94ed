// The designer's account, whose name and password come from the server's settings.
import settings
import unicode
import server/account
import server/config
import server/members
import server/rules
import ./access
import ./state { database }

// DESIGNER_NAME and DESIGNER_PASSWORD. server/members doesn't let a password be compared outside a
// login, so `own_hash` is kept in the State for later starts to compare theirs with.
pub type Login { name: Text, password: settings.Secret, own_hash: Text }

// Returns none unless the password is set. Fails if it has no name, or if /join would refuse it.
pub fn login_from_settings() -> Login? {
  password = try settings.secret("DESIGNER_PASSWORD")
  given_name = settings.text("DESIGNER_NAME")
    else fail config.invalid("DESIGNER_NAME", "it has to be set along with DESIGNER_PASSWORD")
  name = "{given_name}"
  own_hash = account.hash_env_password("DESIGNER_PASSWORD", account.PasswordRules {})
  if unicode.name_key("{password.expose()}") == unicode.name_key(name) {
    fail config.invalid("DESIGNER_PASSWORD", "it can't be the designer's name")
  }

  Login { name, password, own_hash }
}

// Makes the designer's account if the data has none, unless a member has that name. Otherwise a
// login has to name a designer, and leaves her as the only one.
pub fn set_up(given: Login?) {
  designers = designer_ids(database.members())
  if given is some(named) and not designers.is_empty() and designer_named(named.name) is none {
    fail config.invalid("DESIGNER_NAME", "the data has a designer, and this isn't her name")
  }

  members.add_admin_from_env(
    "DESIGNER_NAME",
    "DESIGNER_PASSWORD",
    database,
    role: access.designer_role,
  )

  login = given else return
  id = designer_named(login.name) else return
  keep_only(id, login, others: designers.filter(other => other != id))
}

// Shuts out the other designers. If her own password has changed, this also replaces it and ends
// her sessions.
fn keep_only(id: Str, login: Login, others: [Text]) {
  new_hash = if has_given_password(id) {
    none
  } else {
    some(members.hash_password("{login.password.expose()}", database))
  }

  if new_hash is none and others.is_empty() { return }
  database.change(rules.no_caller(), (state, tx) => {
    tx.allow_when_full()
    allowed = members.allowed_by_app()
    for other in others {
      members.set_role(edit tx, other, access.player_role, allowed, database)
      members.set_password(edit tx, other, members.no_password(), allowed, database)
      state.password_hashes.remove(other)
    }

    if new_hash is some(hash) {
      members.set_password(edit tx, id, hash, allowed, database)
      state.password_hashes.put(id, login.own_hash)
    }
  })
}

// Returns her id.
fn designer_named(name: Str) -> Text? {
  member = try database.members().by_name(name)
  if member.role >= access.designer_role { member.id } else { none }
}

// This reads a page at a time, since a full server has no room for a copy of all its members.
fn designer_ids(everyone: members.Members) -> List<Text> {
  var ids = List<Text>(), cursor = ""
  loop {
    page = everyone.list(after: cursor, limit: 200)
    for member in page.items {
      if member.role >= access.designer_role { ids.push(member.id) }
    }

    cursor = page.next else return ids
  }
}

// With no hash on file, her password may be a stolen one, so it counts as different.
fn has_given_password(member_id: Str) -> Bool {
  last = database.state().password_hashes.get(member_id) else return false
  account.hash_env_password_if_changed("DESIGNER_PASSWORD", account.PasswordRules {}, last) is none
}
