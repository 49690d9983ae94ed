// Runs the built server on real sockets and files, with the largest pack of the largest levels.
import exec
import json { Json }
import settings
import unix
import ./built { largest_level, longest_solution, send, signed_in, start }

const pack_size = 200
const player_count = 20
const solutions_each = 100

fn main() {
  url = settings.url("URL") else panic("URL isn't set")
  var server = start()
  dee = signed_in(url, "/login", "dee")
  ids = List.filled_by(pack_size, i => "level-{i}")
  for id in ids { _ = send(dee, "PUT", "/levels/{id}", largest_level("")) }
  pack = json.object().put("title", "Big").put("levels", ids).put("assumes", ["push", "block"])
  _ = send(dee, "PUT", "/packs/big", pack.finish())
  _ = send(dee, "POST", "/packs/big/release", `{}`)

  for number in 0..player_count {
    player = signed_in(url, "/join", "player{number}")
    for variant in 0..solutions_each {
      moves = json.object().put("moves", longest_solution(variant)).finish()
      _ = send(player, "POST", "/levels/level-0/solutions", moves)
    }
  }

  _ = send(dee, "PUT", "/levels/level-0", largest_level("#"))

  // It's all really on the disk.
  _ = exec.stop(server, :kill, 0s)
  server = start()
  fetched = json.parse(dee.get("/packs/big").body)
  if fetched.at("levels").items().count() != pack_size { panic("a level is lost") }
  latest = json.parse(dee.get("/levels/level-0/revisions").body)
  if latest.at("items").item(0).at("records").at("stands").int() != player_count {
    panic("a record is lost")
  }

  shortcuts = json.parse(dee.get("/levels/level-0/solutions?without=push").body)
  if shortcuts.at("items").items().count() != 0 { panic("a solution did without pushing") }

  // Every level gets a trial, and the crowded one's is tried, previewed and published.
  for id in ids {
    _ = send(dee, "PUT", "/levels/{id}/trial", largest_level("##"))
  }

  tried = json.object().put("moves", longest_solution(1)).put("trial", 1).finish()
  _ = send(dee, "POST", "/levels/level-0/trial/solutions", tried)
  _ = exec.stop(server, :kill, 0s)
  server = start()
  staged = json.parse(dee.get("/trials?limit=200").body)
  if staged.at("items").items().count() != pack_size { panic("a trial is lost") }
  check = json.parse(dee.get("/levels/level-0/trial/check").body)
  if check.at("records").at("stands").int() != player_count { panic("a record isn't previewed") }
  previewed = dee.get("/levels/level-0/trial/records").body
  _ = send(dee, "POST", "/levels/level-0/trial/publish", `{"trial":1}`)
  if dee.get("/levels/level-0/revisions/3/records").body != previewed {
    panic("the standings aren't as they were previewed")
  }

  // Another pack grows to the same size, with each new level going first.
  extras = ids.map(id => "extra-{id}")
  for id in extras { _ = send(dee, "PUT", "/levels/{id}", largest_level("")) }
  small = json.object().put("title", "Grown").put("levels", extras[..1])
  _ = send(dee, "PUT", "/packs/grown", small.put("assumes", ["push", "block"]).finish())
  _ = send(dee, "POST", "/packs/grown/release", `{}`)
  for id in extras[1..] {
    addition = json.object().put("level", id).put("position", 0).finish()
    _ = send(dee, "POST", "/packs/grown/levels", addition)
  }

  _ = exec.stop(server, :kill, 0s)
  server = start()
  grown = json.parse(dee.get("/packs/grown").body)
  if grown.at("levels").items().map(level => "{level.at("id").text()}") != extras.reversed() {
    panic("an added level is lost or out of place")
  }

  // On Windows, :term is a kill.
  stopped = exec.stop(server, :term, 10s)
  if stopped is not :exited(0) and Process.system() is not :windows {
    panic("the server didn't stop cleanly")
  }
}
