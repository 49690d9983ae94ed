// Runs the built server on real sockets and files, with the largest pack of the largest levels.
import exec
import json { Json }
import settings
import unix
import web

const pack_size = 200
const player_count = 20
const solutions_each = 100

// Starts the server, and waits until it says that it's ready.
fn start() -> exec.Child {
  program = settings.program("PROGRAM") else panic("PROGRAM isn't set")
  options = exec.Start {
    output: :pipe,
    overrides: exec.any_environment(),
    settings: [
      exec.EnvVar { name: "DESIGNER_NAME", value: "dee" },
      exec.EnvVar { name: "DESIGNER_PASSWORD", value: "a long password" },
    ],
  }

  :started(server) = exec.start(program, options) else panic("the server didn't start")
  if Exec.stream(server, :output)?.next() is none { panic("the server didn't start") }
  server
}

fn send(api: web.Client, method: Str, path: Url, body: Text) -> json.Doc {
  json.parse(api.request(path, web.Request { method, body: :json(body) }).body)
}

fn signed_in(url: Url, path: Url, name: Str) -> web.Client {
  login = json.object().put("name", name).put("password", "a long password").finish()
  token = send(web.Client { site: web.site(url) }, "POST", path, login).at("token").text()
  web.Client { site: web.site(url), auth: web.bearer_from_secret(copy token, url) }
}

// The slowest kind to replay: 32 by 32, with 16 crates, of which 14 are blocked at every tide.
fn largest_level(last_row: Str) -> Text {
  var rows = ["*=".repeat(14) + "*###", "@$.".pad_end(32, '-')].map(row => "{row}")
  rows.grow_to(31, "-".repeat(32))
  rows.push(last_row.pad_end(32, '-'))
  tide = json.object().put("period", 2).put("toward", "right")
  json.object()
    .put("title", "🌊".repeat(80))
    .object("puzzle", json.object().put("rows", rows).object("tide", tide))
    .put("solution", longest_solution(0))
    .finish()
}

// Each of these takes 1,000 moves to win.
fn longest_solution(variant: Int) -> Text {
  "w".repeat(variant) + "du" + "w".repeat(997 - variant) + "r"
}

fn main() {
  url = settings.url("URL") else panic("URL isn't set")
  var server = start()
  dee = signed_in(url, "/login", "dee")
  ids = List.filled_by(pack_size, i => "level-{i}")
  for id in ids { _ = send(dee, "PUT", "/levels/{id}", largest_level("")) }
  pack = json.object().put("title", "Big").put("levels", ids).put("assumes", ["push", "block"])
  _ = send(dee, "PUT", "/packs/big", pack.finish())
  _ = send(dee, "POST", "/packs/big/release", `{}`)

  for number in 0..player_count {
    player = signed_in(url, "/join", "player{number}")
    for variant in 0..solutions_each {
      moves = json.object().put("moves", longest_solution(variant)).finish()
      _ = send(player, "POST", "/levels/level-0/solutions", moves)
    }
  }

  _ = send(dee, "PUT", "/levels/level-0", largest_level("#"))

  // It's all really on the disk.
  _ = exec.stop(server, :kill, 0s)
  server = start()
  fetched = json.parse(dee.get("/packs/big").body)
  if fetched.at("levels").items().count() != pack_size { panic("a level is lost") }
  latest = json.parse(dee.get("/levels/level-0/revisions").body)
  if latest.at("items").item(0).at("records").at("stands").int() != player_count {
    panic("a record is lost")
  }

  shortcuts = json.parse(dee.get("/levels/level-0/solutions?without=push").body)
  if shortcuts.at("items").items().count() != 0 { panic("a solution did without pushing") }

  // On Windows, :term is a kill.
  stopped = exec.stop(server, :term, 10s)
  if stopped is not :exited(0) and Process.system() is not :windows {
    panic("the server didn't stop cleanly")
  }
}
