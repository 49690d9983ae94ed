// Signing up, logging in and choosing testers.
import error
import json { Json }
import unicode
import server/http { Anyone, NoLimit, Request, Response, SignedIn, Staff }
import server/members
import server/verbs { Verbs }
import ./access
import ./paging { Listing, Wanted }
import ./state { database }

pub fn add_routes(edit router: http.Router<Text>) {
  router.write("POST /logout", log_out)
  router.read("GET /testers", list_testers)
  router.write("PUT /testers/:name", add_tester)
  router.write("DELETE /testers/:name", remove_tester)

  // These hash a password, so they get a longer time limit.
  router.with(members.slow, group => {
    group.write("POST /join", join)
    group.write("POST /login", log_in)
  })
}

// server/members limits the rate of these two itself.
fn join(_: Anyone<NoLimit>, request: Request) -> Response {
  login = members.login_in(request, "name")
  if mixes_alphabets(login.name) {
    fail error.bad_request("A name can have letters from only one of Latin, Greek and Cyrillic.")
  }

  members.sign_up_and_log_in(request, login, database, (_, member) => {
    // This server sends no mail, and `by_name` doesn't find an address until it's been confirmed.
    if member.unconfirmed {
      fail error.bad_request("A name is public, so it can't be an email address.")
    }

    member.to_member().to_response()
  })
}

// These three have letters that look the same, so a mix of them could pass for another's name.
fn mixes_alphabets(name: Str) -> Bool {
  scripts = name.char_list().filter(unicode.is_letter).map(unicode.script)
  [unicode.Script.latin, :greek, :cyrillic].count(script => scripts.has(script)) > 1
}

fn log_in(_: Anyone<NoLimit>, request: Request) -> Response {
  members.log_in_by_name(request, database)
}

fn log_out(caller: SignedIn<Text>, request: Request) -> Response {
  members.log_out(request, caller, database)
}

data Tester is Json { name: Text }

fn list_testers(_: Staff<Text>, request: Request, wanted: Wanted) -> Listing<Tester> {
  everyone = database.members()
  request.compute(() => testers_in(everyone, wanted))
}

// Members are read one at a time, so that `next` can point at the first tester who doesn't fit.
fn testers_in(everyone: members.Members, wanted: Wanted) -> Listing<Tester> {
  var items = List<Tester>(), cursor = wanted.from
  loop {
    page = everyone.list(after: cursor, limit: 1)
    if page.items is [member] and member.role == access.tester_role {
      if items.size == wanted.limit { return Listing { items, next: cursor } }
      items.push(Tester { name: member.name })
    }

    cursor = page.next else return Listing { items, next: none }
  }
}

fn add_tester(designer: Staff<Text>, request: Request, name: Str) -> Response {
  set_role(designer, request, name, access.tester_role)
}

fn remove_tester(designer: Staff<Text>, request: Request, name: Str) -> Response {
  set_role(designer, request, name, access.player_role)
}

fn set_role(designer: Staff<Text>, request: Request, name: Str, role: Int) -> Response {
  database.write(request, designer, (_, tx) => {
    member = error.found(tx.members.by_name(name))
    members.set_role(edit tx, member.id, role, members.as_staff(designer), database)
    http.empty(204)
  })
}

pub fn name_of(everyone: members.Members, member_id: Str) -> Text {
  everyone.get(member_id)?.name else panic("a member is never removed")
}
