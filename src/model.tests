// A plain model of the whole service, written from README.md and NOTES.md. It keeps a list of what
// was accepted, and works everything else out from that. It calls none of the server's code.
import json
import random
import server/scenarios { Reply, TestClient, anonymous, kill, start }
import ./helpers {
  add_level, around, draft, leaky_beach, log_in, new_tester, pack, refusal, rows, sealed_beach,
  sign_up, stage,
}

// Dee is the designer, and Ann starts as a tester.
pub type Member = dee | ann | bo | cy
pub type LevelId = a | b
pub type PackId = p | q

pub table Beach | rows: Str {
  leaky         | leaky_beach
  sealed        | sealed_beach
  hemmed        | "-@#-- -$=.- ----- -----"
}

// The length and the tricks of each win were worked out by hand.
pub table Route | moves: Str | length: Int | tricks: Str {
  waiting       | "www"      | 3           | "float"
  hopping       | "rlw"      | 3           | "float"
  circling      | around     | 8           | "push"
  strolling     | "rdwuww"   | 6           | "climb block float"
}

table wins(beach: Beach, route: Route) -> Bool {
  _                 | :waiting               => true
  :leaky or :sealed | :hopping or :strolling => true
  :leaky or :hemmed | :circling              => true
  _                 | _                      => false
}

fn Route.has(self, trick: Str) -> Bool { @tricks.words().has(trick) }

// The tricks that a design is meant to require.
pub table Intent | tricks: Str {
  nothing        | ""
  floating       | "float"
  pushing        | "push"
  climbing       | "climb float"
}

pub table Lineup | levels: Str {
  a_then_b       | "a b"
  b_then_a       | "b a"
  only_a         | "a"
  only_b         | "b"
}

pub table Plan    | assumes: Str             | teaches: Str {
  anything        | "push climb float block" | ""
  float_first     | "block"                  | "float climb"
  push_then_float | "climb block"            | "push float"
  only_float      | "push"                   | "float"
}

pub data Sketch { beach: Beach, solution: Route, intent: Intent }

// An action names the revision or the trial that's `back` from the newest, which may not exist.
pub type Back = Int where -1 <= it <= 3

pub type Position = Int where -1 <= it <= 2

pub type Action =
  | solve(LevelId, Member, Route, back: Back)
  | revise(LevelId, Sketch)
  | draft_pack(PackId, Lineup, Plan)
  | release(PackId)
  | set_tester(Member, Bool)
  | crash
  | stage(LevelId, Sketch)
  | drop_trial(LevelId)
  | try_trial(LevelId, Member, Route, back: Back)
  | publish(LevelId, back: Back)
  | add_level(PackId, LevelId, Position?)

data Entry { by: Member, route: Route, revision: Int?, is_ranked: Bool, trial: Int? = none }
data Change { by: Member, before: Int?, after: Int? }
data Version { sketch: Sketch, changes: List<Change> }

// A level doesn't exist until it has a version. `trials` has all that were ever staged.
data Level {
  versions: List<Version> = [],
  entries: List<Entry> = [],
  released_at: Int? = none,
  trials: List<Sketch> = [],
  has_trial: Bool = false,
}

fn Level.trial(self) -> Sketch? {
  if @has_trial { @trials.last() } else { none }
}

fn Level.sketch(self) -> Sketch { @versions[@versions.size - 1].sketch }

fn Level.is_bypassed(self, beach: Beach, trick: Str) -> Bool {
  @entries.any(entry => wins(beach, entry.route) and not entry.route.has(trick))
}

fn Level.requires(self) -> List<Str> {
  @sketch().intent.tricks.words().filter(trick => not @is_bypassed(@sketch().beach, trick))
}

// The revision on which a member first earned credit.
fn Level.credit(self, member: Member) -> Int? {
  @entries.first_where(entry => entry.by == member and entry.is_ranked)?.revision
}

// Each player's shortest working solution, with the earliest first among equals.
fn Level.ranking(self, beach: Beach) -> List<Entry> {
  var ranked = List<Entry>()
  for entry in @entries.sorted_by(entry => entry.route.length) {
    is_listed = ranked.any(listed => listed.by == entry.by)
    if entry.is_ranked and wins(beach, entry.route) and not is_listed { ranked.push(entry) }
  }

  ranked
}

fn Level.best(self, member: Member, beach: Beach) -> Int? {
  @ranking(beach).first_where(entry => entry.by == member)?.route.length
}

fn Level.rank(self, length: Int) -> Int {
  1 + @ranking(@sketch().beach).count(entry => entry.route.length < length)
}

fn Level.changes(self, beach: Beach) -> List<Change> {
  Member.all.filter(by => @credit(by) is not none).map(by => {
    Change { by, before: @best(by, @sketch().beach), after: @best(by, beach) }
  })
}

const standings = ["stands", "longer", "broken", "restored", "still_broken"]

fn Change.standing(self) -> Str {
  before = @before else return if @after is none { "still_broken" } else { "restored" }
  after = @after else return "broken"
  if after > before { "longer" } else { "stands" }
}

data Pack { ids: List<LevelId>, plan: Plan, is_released: Bool = false }

fn Lineup.ids(self) -> List<LevelId> { @levels.words().filter_map(id => LevelId.from_name(id)) }

data Model {
  levels: [Level; 2] = [Level {}, Level {}],
  packs: [Pack?; 2] = [none, none],
  testers: List<Member> = [:dee, :ann],
}

// Each is a flaw, a trick and a position, as in "too_early float 0".
fn Model.problems(self, checked: Pack) -> List<Text> {
  levels = checked.ids.map(id => @levels[Int(id)])
  routes = levels.map(level => level.sketch().solution)
  teaches = checked.plan.teaches.words().list()
  var found = List<Text>()
  for position, route in routes {
    for trick in route.tricks.words() {
      if not teaches.has(trick) and not checked.plan.assumes.words().has(trick) {
        found.push("unplanned {trick} {position}")
      }
    }
  }

  for turn, trick in teaches {
    first = routes.find_where(route => route.has(trick)) else {
      found.push("never_used {trick} absent")
      continue
    }

    if turn > 0 and not routes[..first].any(route => route.has(teaches[turn - 1])) {
      found.push("too_early {trick} {first}")
    }

    if not levels[first].requires().has(trick) { found.push("skippable {trick} {first}") }
  }

  found
}

// The same, with each level's id in place of its position.
fn Model.problems_by_level(self, checked: Pack) -> List<(Text, LevelId?)> {
  @problems(checked).map<(Text, LevelId?)>(problem => {
    (flaw, position) = problem.cut_last(' ')
    (flaw, position?.to_int().map(at => checked.ids[at]))
  })
}

// The problems that the released packs would gain if a level had this design, and required all that
// it's meant to.
fn Model.problems_added(self, id: LevelId, sketch: Sketch) -> List<Text> {
  var next = copy self
  next.levels[Int(id)] = Level { versions: [Version { sketch, changes: [] }] }
  @packs.filter_map(stored => stored).filter(stored => stored.is_released).flat_map(released => {
    next.problems(released).filter(problem => not @problems(released).has(problem))
  })
}

// The earliest revision that a member may see, or none if they may not see the level.
fn Model.first_seen(self, member: Member, level: Level) -> Int? {
  if level.versions.is_empty() {
    none
  } else if @testers.has(member) {
    1
  } else {
    level.released_at
  }
}

// Each of these returns the status that the server should give, and the code of a refusal.
fn Model.solve(edit self, id: LevelId, by: Member, route: Route, revision: Int) -> Text {
  first = @first_seen(by, @levels[Int(id)]) else return "404 not_found"
  edit level = @levels[Int(id)]
  if not (first <= revision <= level.versions.size) { return "404 not_found" }
  if not wins(level.versions[revision - 1].sketch.beach, route) { return "422 blocked_move" }
  is_ranked = level.released_at is some(released) and revision >= released
  if level.entries.any(it => (it.by, it.route, it.is_ranked) == (by, route, is_ranked)) {
    return "200"
  }

  level.entries.push(Entry { by, route, revision, is_ranked })
  "201"
}

fn Model.revise(edit self, id: LevelId, sketch: Sketch) -> Text {
  Sketch { beach, solution, intent } = sketch
  was = copy @levels[Int(id)]
  if not wins(beach, solution) { return "422 blocked_move" }
  if not intent.tricks.words().all(trick => solution.has(trick)) { return "422 trick_not_used" }
  if intent.tricks.words().any(trick => was.is_bypassed(beach, trick)) { return "409 shortcut" }
  if was.versions.last()?.sketch == sketch { return "200" }

  changes = was.changes(beach)
  var next = copy self
  edit level = next.levels[Int(id)]
  level.versions.push(Version { sketch, changes })
  level.entries.push(Entry {
    by: :dee,
    route: solution,
    revision: level.versions.size,
    is_ranked: false,
  })

  for released in @packs.filter_map(stored => stored).filter(stored => stored.is_released) {
    if not next.problems(released).all(problem => @problems(released).has(problem)) {
      return "409 out_of_order"
    }
  }

  self = next
  if was.versions.is_empty() { "201" } else { "200" }
}

fn Model.stage(edit self, id: LevelId, sketch: Sketch) -> Text {
  Sketch { beach, solution, intent } = sketch
  edit level = @levels[Int(id)]
  if level.versions.is_empty() { return "404 not_found" }
  if level.released_at is none { return "409 not_released" }
  if not wins(beach, solution) { return "422 blocked_move" }
  if not intent.tricks.words().all(trick => solution.has(trick)) { return "422 trick_not_used" }
  if level.trial() == sketch { return "200" }

  level.trials.push(sketch)
  trial = level.trials.size
  level.entries.push(Entry { by: :dee, route: solution, revision: none, is_ranked: false, trial })
  if replace(edit level.has_trial, true) { "200" } else { "201" }
}

fn Model.drop_trial(edit self, id: LevelId) -> Text {
  if replace(edit @levels[Int(id)].has_trial, false) { "204" } else { "404 not_found" }
}

fn Model.try_trial(edit self, id: LevelId, by: Member, route: Route, trial: Int) -> Text {
  if not @testers.has(by) { return "403 forbidden" }
  edit level = @levels[Int(id)]
  sketch = level.trial() else return "404 not_found"
  if trial != level.trials.size { return "409 stale_trial" }
  if not wins(sketch.beach, route) { return "422 blocked_move" }
  if level.entries.any(it => (it.by, it.route, it.is_ranked) == (by, route, false)) { return "200" }
  level.entries.push(Entry { by, route, revision: none, is_ranked: false, trial })
  "201"
}

fn Model.publish(edit self, id: LevelId, trial: Int) -> Text {
  sketch = @levels[Int(id)].trial() else return "404 not_found"
  if trial != @levels[Int(id)].trials.size { return "409 stale_trial" }
  outcome = @revise(id, sketch)
  if outcome == "200" { @levels[Int(id)].has_trial = false }
  outcome
}

fn Model.draft_pack(edit self, id: PackId, lineup: Lineup, plan: Plan) -> Text {
  was = @packs[Int(id)]
  if was?.is_released == true { return "409 released" }
  if lineup.ids().any(it => @levels[Int(it)].versions.is_empty()) { return "422 unknown_level" }
  @packs[Int(id)] = Pack { ids: lineup.ids(), plan }
  if was is none { "201" } else { "200" }
}

fn Model.release(edit self, id: PackId) -> Text {
  drafted = @packs[Int(id)] else return "404 not_found"
  if drafted.is_released { return "200" }
  ids = drafted.ids
  if ids.any(it => @levels[Int(it)].released_at is not none) { return "409 level_taken" }
  if not @problems(drafted).is_empty() { return "409 out_of_order" }
  for it in ids {
    @levels[Int(it)].released_at = @levels[Int(it)].versions.size
  }

  @packs[Int(id)] = Pack { ..drafted, is_released: true }
  "200"
}

fn Model.add_level(edit self, id: PackId, added: LevelId, position: Int?) -> Text {
  was = copy @packs[Int(id)] else return "404 not_found"
  if not was.is_released { return "409 not_released" }
  if @levels[Int(added)].versions.is_empty() { return "422 unknown_level" }
  if was.ids.has(added) { return "200" }
  if @levels[Int(added)].released_at is not none { return "409 level_taken" }
  if position is some(at) and (at < 0 or at > was.ids.size) { return "422 bad_position" }

  var next = copy was
  if position is some(at) { next.ids.insert(at, added) } else { next.ids.push(added) }
  if not @problems_by_level(next).all(problem => @problems_by_level(was).has(problem)) {
    return "409 out_of_order"
  }

  @levels[Int(added)].released_at = @levels[Int(added)].versions.size
  @packs[Int(id)] = next
  "201"
}

fn Model.set_tester(edit self, member: Member, is_tester: Bool) -> Text {
  if member is :dee { return "403 outranked" }
  @testers.retain(other => other != member)
  if is_tester { @testers.push(member) }
  "204"
}

// Takes each action on the running server and on the model, and compares all that they then show.
// Returns the kinds of outcome that came up.
pub fn compare(actions: [Action]) -> Set<Text> {
  dee = log_in("dee")
  clients = [dee, new_tester(dee, "ann"), sign_up("bo"), sign_up("cy")]
  var model = Model {}, seen = Set<Text>()
  for action in actions {
    seen.add(take_action(edit model, clients, action))
    for member in Member.all { compare_lists(model, member, clients[Int(member)]) }
    for id in LevelId.all { compare_level(model, id, clients) }
    for id in LevelId.all { compare_preview(model, id, dee) }
    for id in PackId.all { compare_pack(model, id, dee) }
    testers = Member.all.filter(member => member is not :dee and model.testers.has(member))
    expect rows(dee.get("/testers"), "name") == testers.map(member => member.name).join(", ")
  }

  for level in model.levels {
    for version in level.versions { seen.extend(version.changes.map<Text>(it => it.standing())) }
  }

  seen
}

fn take_action(edit model: Model, clients: [TestClient], action: Action) -> Text {
  dee = clients[0]
  match action {
    :solve(id, by, route, back) => solve(edit model, clients[Int(by)], id, by, route, back)
    :revise(id, sketch) => {
      body = draft(sketch.beach.rows, sketch.solution.moves, sketch.intent.tricks)
      agreed("revise", dee.put("/levels/{id}", body), model.revise(id, sketch))
    }
    :draft_pack(id, lineup, plan) => {
      body = pack(lineup.levels, plan.teaches, plan.assumes)
      agreed("draft", dee.put("/packs/{id}", body), model.draft_pack(id, lineup, plan))
    }
    :release(id) => agreed("release", dee.post("/packs/{id}/release", ""), model.release(id))
    :set_tester(member, is_tester) => {
      path = "/testers/{member}"
      reply = if is_tester { dee.put(path, "") } else { dee.delete(path) }
      agreed("role", reply, model.set_tester(member, is_tester))
    }
    :crash => {
      kill()
      start([])
      "crash"
    }
    :stage(id, sketch) => {
      body = draft(sketch.beach.rows, sketch.solution.moves, sketch.intent.tricks)
      agreed("stage", stage(dee, id.name, body), model.stage(id, sketch))
    }
    :drop_trial(id) => agreed("drop", dee.delete("/levels/{id}/trial"), model.drop_trial(id))
    :try_trial(id, by, route, back) => try_trial(edit model, clients[Int(by)], id, by, route, back)
    :publish(id, back) => publish(edit model, dee, id, back)
    :add_level(id, added, position) => {
      reply = add_level(dee, id.name, added.name, position)
      agreed("add", reply, model.add_level(id, added, position))
    }
  }
}

fn agreed(kind: Str, reply: Reply, expected: Str) -> Text {
  expect (if reply.status() < 400 { "{reply.status()}" } else { refusal(reply) }) == expected
  "{kind} {expected}"
}

fn solve(
  edit model: Model,
  client: TestClient,
  id: LevelId,
  by: Member,
  route: Route,
  back: Back,
) -> Text {
  was = copy model.levels[Int(id)]
  revision = was.versions.size - back
  moves = json.object().put("moves", route.moves)
  body = if back == 0 { moves.finish() } else { moves.put("revision", revision).finish() }
  reply = client.post("/levels/{id}/solutions", body)
  outcome = agreed("solve", reply, model.solve(id, by, route, revision))
  if reply.status() >= 400 { return outcome }

  level = model.levels[Int(id)]
  beach = level.sketch().beach
  bypassed = was.requires().filter(trick => not level.requires().has(trick))
  expect reply.json_at("bypassed") == json.encode(bypassed)
  expect reply.json_at("is_record") == "{level.best(by, beach) != was.best(by, beach)}"
  expect reply.int_at("win.length") == route.length
  expect (reply.json_at("win_now") != "null") == wins(beach, route)
  if not bypassed.is_empty() {
    return if level.requires().is_empty() { "a shortcut" } else { "a partial shortcut" }
  }

  if level.released_at is some(released) and revision < released { return "late on a draft" }
  if back > 0 and level.credit(by) != was.credit(by) { "late credit" } else { outcome }
}

fn try_trial(
  edit model: Model,
  client: TestClient,
  id: LevelId,
  by: Member,
  route: Route,
  back: Back,
) -> Text {
  was = copy model.levels[Int(id)]
  trial = was.trials.size - back
  reply = helpers.try_trial(client, id.name, trial, route.moves)
  outcome = agreed("try", reply, model.try_trial(id, by, route, trial))
  if reply.status() >= 400 { return outcome }

  bypassed = was.requires().filter(trick => not model.levels[Int(id)].requires().has(trick))
  skips = was.trials[trial - 1].intent.tricks.words().filter(trick => not route.has(trick))
  expect reply.json_at("bypassed") == json.encode(bypassed)
  expect reply.json_at("skips") == json.encode(skips)
  expect reply.json_at("is_record") == "false" and reply.int_at("win.length") == route.length
  expect (reply.json_at("win_now") != "null") == wins(was.sketch().beach, route)
  if bypassed.is_empty() { outcome } else { "a shortcut from a trial" }
}

// This also holds the server to its own preview, whatever the model says.
fn publish(edit model: Model, dee: TestClient, id: LevelId, back: Back) -> Text {
  was = copy model.levels[Int(id)]
  trial = was.trials.size - back
  (check, records) = (dee.get("/levels/{id}/trial/check"), dee.get("/levels/{id}/trial/records"))
  reply = helpers.publish(dee, id.name, trial)
  outcome = agreed("publish", reply, model.publish(id, trial))
  if not was.has_trial or back != 0 { return outcome }

  is_clear = check.json_at("shortcuts") == "[]" and check.json_at("problems") == "[]"
  expect (reply.status() == 200) == is_clear
  if not is_clear { return outcome }
  revision = reply.int_at("level.revision")
  if revision == was.versions.size { return "published unchanged" }
  expect dee.get("/levels/{id}/revisions").json_at("items.0.records") == check.json_at("records")
  expect dee.get("/levels/{id}/revisions/{revision}/records").body == records.body
  outcome
}

fn shown(number: Int?) -> Text {
  if number is some(known) { "{known}" } else { "null" }
}

fn sorted(listed: Str) -> Text { listed.split_text(", ").list().sorted().join(", ") }

// What one member is shown of the levels, the packs and their own records.
fn compare_lists(model: Model, member: Member, client: TestClient) {
  var levels = List<Text>(), records = List<Text>()
  for id in LevelId.all {
    level = model.levels[Int(id)]
    if model.first_seen(member, level) is none { continue }
    Sketch { beach, solution, .. } = level.sketch()
    requires = level.requires().join(",")
    picture = beach.rows.replace(" ", ",")
    levels.push("{id} {level.versions.size} [{picture}] {solution.length} [{requires}]")
    if level.credit(member) is some(revision) {
      best = level.best(member, beach)
      records.push("{id} {revision} {shown(best)} {shown(best.map(length => level.rank(length)))}")
    }
  }

  expect rows(client.get("/levels"), "id revision puzzle.rows par requires") == levels.join(", ")
  expect rows(client.get("/me/records"), "level completed.revision length rank")
    == records.join(", ")

  packs = PackId.all.filter_map(id => {
    stored = try model.packs[Int(id)]
    if stored.is_released or model.testers.has(member) { "{id} {stored.is_released}" } else { none }
  })

  expect rows(client.get("/packs"), "id is_released") == packs.join(", ")

  trials = LevelId.all.filter_map(id => {
    level = model.levels[Int(id)]
    Sketch { beach, solution, intent } = try level.trial()
    (picture, intends) = (beach.rows.replace(" ", ","), intent.tricks.replace(" ", ","))
    "{id} {level.trials.size} [{picture}] {solution.length} [{intends}]"
  })

  listed = client.get("/trials")
  if model.testers.has(member) {
    expect rows(listed, "level trial puzzle.rows par intends") == trials.join(", ")
  } else {
    expect listed.status() == 403
  }
}

fn compare_level(model: Model, id: LevelId, clients: [TestClient]) {
  level = model.levels[Int(id)]
  for member in Member.all {
    client = clients[Int(member)]
    first = model.first_seen(member, level) else {
      for path in ["", "/solutions", "/ranking", "/revisions", "/revisions/1/records"] {
        expect client.get("/levels/{id}{path}").status() == 404
      }

      continue
    }

    visible = level.entries.filter(entry => member is :dee or entry.by == member)
    expect solutions_in(client.get("/levels/{id}/solutions?limit=200"))
      == visible
        .map(it => "{it.by} {it.route.moves} {shown(it.revision)} {shown(it.trial)}")
        .sorted()
    if member is :dee | :bo { compare_history(level, id, first, client) }
  }

  if level.versions.is_empty() { return }
  ranking = level.ranking(level.sketch().beach)
  expect rows(clients[0].get("/levels/{id}/ranking"), "rank player length")
    == ranking.map(it => "{level.rank(it.route.length)} {it.by} {it.route.length}").join(", ")
}

fn solutions_in(reply: Reply) -> List<Text> {
  listed = List.filled_by(reply.int_at("items.size"), i => {
    trial = if reply.json_at("items.{i}").contains("trial") {
      reply.int_at("items.{i}.trial")
    } else {
      none
    }

    (by, moves) = (reply.text_at("items.{i}.by"), reply.text_at("items.{i}.moves"))
    "{by} {moves} {reply.json_at("items.{i}.revision")} {shown(trial)}"
  })

  listed.sorted()
}

fn compare_changes(records: Reply, changes: [Change]) {
  listed = changes.map(it => "{it.by} {it.standing()} {shown(it.before)} {shown(it.after)}")
  expect sorted(rows(records, "player standing before after")) == listed.sorted().join(", ")
}

fn compare_preview(model: Model, id: LevelId, dee: TestClient) {
  level = model.levels[Int(id)]
  check = dee.get("/levels/{id}/trial/check")
  sketch = level.trial() else {
    expect check.status() == 404
    return
  }

  changes = level.changes(sketch.beach)
  compare_changes(dee.get("/levels/{id}/trial/records"), changes)
  for name in standings {
    expect check.int_at("records.{name}") == changes.count(it => it.standing() == name)
  }

  winners =
    level.entries.filter(it => wins(sketch.beach, it.route)).sorted_by(it => it.route.length)
  shortcuts = sketch.intent.tricks.words().filter_map(trick => {
    shortest = try winners.first_where(it => not it.route.has(trick))
    "{trick} {shortest.by} {shortest.route.moves}"
  })

  expect check.int_at("trial") == level.trials.size
  expect rows(check, "trick by moves", "shortcuts") == shortcuts.join(", ")
  expect problems_in(check) == model.problems_added(id, sketch).sorted()
}

fn compare_history(level: Level, id: LevelId, first: Int, client: TestClient) {
  var tallies = List<Text>()
  for index, version in reverse level.versions {
    number = index + 1
    reply = client.get("/levels/{id}/revisions/{number}/records")
    if number < first {
      expect reply.status() == 404
      continue
    }

    compare_changes(reply, version.changes)
    counts = standings.map(name => "{version.changes.count(it => it.standing() == name)}")
    tallies.push("{number} [{version.sketch.beach.rows.replace(" ", ",")}] {counts.join(" ")}")
  }

  fields = "revision puzzle.rows " + standings.map(name => "records.{name}").join(" ")
  expect rows(client.get("/levels/{id}/revisions?limit=200"), fields) == tallies.join(", ")
}

fn compare_pack(model: Model, id: PackId, dee: TestClient) {
  fetched = anonymous().get("/packs/{id}")
  stored = model.packs[Int(id)]
  expect fetched.status() == if stored?.is_released == true { 200 } else { 404 }
  drafted = stored else return
  if drafted.is_released {
    expect rows(fetched, "id revision", "levels")
      == drafted.ids.map(it => "{it} {model.levels[Int(it)].versions.size}").join(", ")
  }

  expect problems_in(dee.get("/packs/{id}/check")) == model.problems(drafted).sorted()
}

fn problems_in(problems: Reply) -> List<Text> {
  found = List.filled_by(problems.int_at("problems.size"), i => {
    flaw = problems.text_at("problems.{i}.flaw")
    position = if flaw == "never_used" {
      "absent"
    } else {
      problems.json_at("problems.{i}.position")
    }

    "{flaw} {problems.text_at("problems.{i}.trick")} {position}"
  })

  found.sorted()
}

// Evenly drawn actions seldom get as far as revising a level that players have solved, so these are
// mostly solutions and revisions, and mostly ones that can be accepted.
pub fn long_story(seed: u64, length: Size) -> List<Action> {
  var rng = random.new(seed)
  List.filled_by(length, _ => {
    (id, member) = (pick(edit rng, LevelId.all), pick(edit rng, Member.all))
    route = pick(edit rng, Route.all)
    match rng.below(20) {
      0..=8 => Action.solve(id, member, route, pick<Back>(edit rng, [0, 0, 0, 0, 1, 1, 2, 3, -1]))
      9..=13 => {
        fitting = Intent.all.filter(it => it.tricks.words().all(trick => route.has(trick)))
        intent = pick(edit rng, fitting + fitting + Intent.all)
        :revise(id, Sketch { beach: pick(edit rng, Beach.all), solution: route, intent })
      }
      14 | 15 => :draft_pack(
        pick(edit rng, PackId.all),
        pick(edit rng, Lineup.all),
        pick(edit rng, Plan.all),
      )
      16..=18 => :release(pick(edit rng, PackId.all))
      else => if rng.below(3) == 0 { :crash } else { :set_tester(member, rng.below(2) == 0) }
    }
  })
}

// A long story in which most of the revisions are staged, and are then tried and published.
pub fn story_with_trials(seed: u64, length: Size) -> List<Action> {
  var rng = random.new(seed + 1_000), story = List<Action>()
  for action in long_story(seed, length) {
    story.push(
      if action is :revise(id, sketch) and rng.below(4) > 0 { :stage(id, sketch) } else { action }
    )
    (id, back) = (pick(edit rng, LevelId.all), pick<Back>(edit rng, [0, 0, 0, 0, 0, 0, 1, -1]))
    match rng.below(20) {
      0..=6 => {
        by = pick<Member>(edit rng, [:ann, :ann, :ann, :dee, :bo])
        story.push(:try_trial(id, by, pick(edit rng, Route.all), back))
      }
      7..=10 => story.push(:publish(id, back))
      11 => story.push(:drop_trial(id))
      else => {}
    }
  }

  story
}

// A story with trials, in which the designer also tries to add levels to packs.
pub fn story_with_additions(seed: u64, length: Size) -> List<Action> {
  var rng = random.new(seed + 2_000), story = List<Action>()
  for action in story_with_trials(seed, length) {
    if rng.below(3) == 0 {
      (id, added) =
        (pick<PackId>(edit rng, [:p, :p, :p, :q]), pick<LevelId>(edit rng, [:a, :b, :b]))
      story.push(:add_level(id, added, pick<Position?>(edit rng, [none, 0, 0, 0, 1, 2, -1])))
    }

    story.push(action)
  }

  story
}

fn pick<T: Copy>(edit rng: random.Rng, choices: [T]) -> T { choices[rng.below(choices.size)] }
