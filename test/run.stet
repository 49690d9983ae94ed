// Runs the built server on real sockets and files, with the largest pack of the largest levels.
import exec
import json
import settings
import unix
import web
import ./built {
  crowd, kill_and_restart, largest_level, longest_solution, release_pack, send, signed_in, start,
}

const pack_size = 200
const player_count = 20

fn main() {
  url = settings.url("URL") else panic("URL isn't set")
  var server = start()
  dee = signed_in(url, "/login", "dee")
  ids = List.filled_by(pack_size, i => "level-{i}")
  draft_largest(dee, ids)
  release_pack(dee, "big", ids)
  crowd(url, "level-0", 0, player_count, (_, variant) => longest_solution(variant))

  check_revising(edit server, dee)
  check_trials(edit server, dee, ids)
  check_additions(edit server, dee)

  // On Windows, :term is a kill.
  stopped = exec.stop(server, :term, 10s)
  if stopped is not :exited(0) and Process.system() is not :windows {
    panic("the server didn't stop cleanly")
  }
}

fn draft_largest(dee: web.Client, ids: [Text]) {
  for id in ids { _ = send(dee, "PUT", "/levels/{id}", largest_level("")) }
}

// The crowded level is revised, and a crash loses none of the pack's levels or records.
fn check_revising(edit server: exec.Child, dee: web.Client) {
  _ = send(dee, "PUT", "/levels/level-0", largest_level("#"))
  kill_and_restart(edit server)
  fetched = json.parse(dee.get("/packs/big").body)
  if fetched.at("levels").items().count() != pack_size { panic("a level is lost") }
  latest = json.parse(dee.get("/levels/level-0/revisions").body)
  if latest.at("items").item(0).at("records").at("stands").int() != player_count {
    panic("a record is lost")
  }

  shortcuts = json.parse(dee.get("/levels/level-0/solutions?without=push").body)
  if shortcuts.at("items").items().count() != 0 { panic("a solution did without pushing") }
}

// Every level gets a trial, and the crowded one's is tried, previewed and published. That makes its
// third revision, since `check_revising` made its second.
fn check_trials(edit server: exec.Child, dee: web.Client, ids: [Text]) {
  for id in ids {
    _ = send(dee, "PUT", "/levels/{id}/trial", largest_level("##"))
  }

  tried = json.object().put("moves", longest_solution(1)).put("trial", 1).finish()
  _ = send(dee, "POST", "/levels/level-0/trial/solutions", tried)
  kill_and_restart(edit server)
  staged = json.parse(dee.get("/trials?limit=200").body)
  if staged.at("items").items().count() != pack_size { panic("a trial is lost") }
  check = json.parse(dee.get("/levels/level-0/trial/check").body)
  if check.at("records").at("stands").int() != player_count { panic("a record isn't previewed") }
  previewed = dee.get("/levels/level-0/trial/records").body
  _ = send(dee, "POST", "/levels/level-0/trial/publish", `{"trial":1}`)
  if dee.get("/levels/level-0/revisions/3/records").body != previewed {
    panic("the standings aren't as they were previewed")
  }
}

// Another pack grows to the same size, with each new level going first.
fn check_additions(edit server: exec.Child, dee: web.Client) {
  extras = List.filled_by(pack_size, i => "extra-level-{i}")
  draft_largest(dee, extras)
  release_pack(dee, "grown", extras[..1])
  for id in extras[1..] {
    addition = json.object().put("level", id).put("position", 0).finish()
    _ = send(dee, "POST", "/packs/grown/levels", addition)
  }

  kill_and_restart(edit server)
  grown = json.parse(dee.get("/packs/grown").body)
  if grown.at("levels").items().map(level => "{level.at("id").text()}") != extras.reversed() {
    panic("an added level is lost or out of place")
  }
}
