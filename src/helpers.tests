// What the scenes share.
import json
import server/scenarios { Reply, TestClient, anonymous, as_user, checkpoint }

pub const designer_settings: List<Text> = ["DESIGNER_NAME=dee", "DESIGNER_PASSWORD=dee password"]

pub fn sign_up(name: Str) -> TestClient {
  as_user(name).with_login(anonymous().post("/join", "name={name}&password={name}+password", :form))
}

pub fn log_in(name: Str) -> TestClient {
  as_user(name)
    .with_login(anonymous().post("/login", "name={name}&password={name}+password", :form))
}

pub fn try_password(name: Str, password: Str) -> Reply {
  anonymous().post("/login", json.object().put("name", name).put("password", password).finish())
}

// The rows and the tricks are separated by spaces. The tide comes in every third move.
pub fn draft(
  rows: Str,
  solution: Str,
  requires: Str = "",
  title: Str = "A beach",
  toward: Str = "right",
) -> Text {
  tide = json.object().put("period", 3).put("toward", toward)
  json.object()
    .put("title", title)
    .object("puzzle", json.object().put("rows", rows.words().list()).object("tide", tide))
    .put("solution", solution)
    .put("requires", requires.words().list())
    .finish()
}

// A refusal's status and code, as in "409 shortcut".
pub fn refusal(reply: Reply) -> Text { "{reply.status()} {reply.text_at("error")}" }

pub fn new_tester(designer: TestClient, name: Str) -> TestClient {
  tester = sign_up(name)
  expect designer.put("/testers/{name}", "").status() == 204
  tester
}

pub fn submit(member: TestClient, level: Str, moves: Str) -> Reply {
  member.post("/levels/{level}/solutions", json.object().put("moves", moves).finish())
}

// The crate is meant to float over the wall, as in "www", but `around` pushes it around.
pub const leaky_beach = "-@--- -$=.- ----- -----"
pub const around = "dldrrdru"

// The same beach, with a rock in the way of that.
pub const sealed_beach = "-@--- -$=.- --#-- -----"

// The same beach, with a rock that stops `around` but not `far_around`.
pub const rocky_beach = "-@--- #$=.- ----- -----"
pub const far_around = "drddllurrdru"

// A design for one of those beaches that's won by waiting, and is meant to require float.
pub fn floating(beach: Str) -> Text { draft(beach, "www", "float") }

// Each list is separated by spaces.
pub fn pack(levels: Str, teaches: Str = "", assumes: Str = "", title: Str = "A pack") -> Text {
  json.object()
    .put("title", title)
    .put("levels", levels.words().list())
    .put("teaches", teaches.words().list())
    .put("assumes", assumes.words().list())
    .finish()
}

// Drafts a copy of the simplest level under each id. `waits_then_push` wins them.
pub fn draft_steps(designer: TestClient, ids: Str) {
  for id in ids.words() {
    expect designer.put("/levels/{id}", draft("@$.", "r")).status() == 201
  }
}

pub fn waits_then_push(length: Int) -> Text { "w".repeat(length - 1) + "r" }

pub fn draft_drift(designer: TestClient) {
  expect designer.put("/levels/drift", floating(leaky_beach)).status() == 201
}

fn draft_pack(designer: TestClient, id: Str, drafted: Str) {
  expect designer.put("/packs/{id}", drafted).status() == 201
}

pub fn release(designer: TestClient, pack_id: Str) {
  expect designer.post("/packs/{pack_id}/release", "").status() == 200
}

pub fn release_pack(designer: TestClient, id: Str, drafted: Str) {
  draft_pack(designer, id, drafted)
  release(designer, id)
}

// Drafts the pack "bay", whose level "shove" teaches push, and whose "drift" then teaches float.
pub fn draft_bay(designer: TestClient) {
  expect designer.put("/levels/shove", draft("@$.", "r", "push")).status() == 201
  draft_drift(designer)
  draft_pack(designer, "bay", pack("shove drift", "push float"))
}

pub fn release_bay(designer: TestClient) {
  draft_bay(designer)
  release(designer, "bay")
}

// Releases "drift" alone, in the pack "lagoon", which teaches float and assumes nothing.
pub fn release_drift(designer: TestClient) {
  draft_drift(designer)
  release_pack(designer, "lagoon", pack("drift", "float"))
}

// Releases the pack "steps", which has four steps and then "drift".
pub fn release_steps(designer: TestClient) {
  draft_steps(designer, "a b c d")
  draft_drift(designer)
  release_pack(designer, "steps", pack("a b c d drift", "float", assumes: "push"))
}

pub fn add_level(designer: TestClient, pack_id: Str, level: Str, position: Int? = none) -> Reply {
  named = json.object().put("level", level)
  body = if position is some(at) { named.put("position", at) } else { named }
  designer.post("/packs/{pack_id}/levels", body.finish())
}

// A released pack's levels, as in "shove, drift".
pub fn lineup(pack_id: Str) -> Text { rows(anonymous().get("/packs/{pack_id}"), "id", "levels") }

pub fn stage(designer: TestClient, level: Str, design: Str) -> Reply {
  designer.put("/levels/{level}/trial", design)
}

pub fn try_trial(member: TestClient, level: Str, trial: Int, moves: Str) -> Reply {
  body = json.object().put("moves", moves).put("trial", trial)
  member.post("/levels/{level}/trial/solutions", body.finish())
}

pub fn publish(designer: TestClient, level: Str, trial: Int) -> Reply {
  designer.post("/levels/{level}/trial/publish", json.object().put("trial", trial).finish())
}

pub fn until_midnight() -> Duration { Duration.from_ms(86_400_000 - checkpoint().at % 86_400_000) }

// Some fields of each item of a list, as in "1 ann 3, 2 bo 4".
pub fn rows(reply: Reply, fields: Str, list: Str = "items") -> Text {
  List
    .filled_by(reply.int_at("{list}.size"), i => {
      fields.words().map(field => reply.json_at("{list}.{i}.{field}").replace(`"`, "")).join(" ")
    })
    .join(", ")
}

pub fn ranking(level: Str) -> Text {
  rows(anonymous().get("/levels/{level}/ranking"), "rank player length")
}
