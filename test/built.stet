// What the scripts that run the built server share.
import exec
import json { Json }
import settings
import web

// Starts the server, and waits until it says that it's ready.
pub fn start() -> exec.Child {
  program = settings.program("PROGRAM") else panic("PROGRAM isn't set")
  options = exec.Start {
    output: :pipe,
    overrides: exec.any_environment(),
    settings: [
      exec.EnvVar { name: "DESIGNER_NAME", value: "dee" },
      exec.EnvVar { name: "DESIGNER_PASSWORD", value: "a long password" },
    ],
  }

  :started(server) = exec.start(program, options) else panic("the server didn't start")
  if Exec.stream(server, :output)?.next() is none { panic("the server didn't start") }
  server
}

pub fn send(api: web.Client, method: Str, path: Url, body: Text) -> json.Doc {
  json.parse(api.request(path, web.Request { method, body: :json(body) }).body)
}

pub fn signed_in(url: Url, path: Url, name: Str) -> web.Client {
  login = json.object().put("name", name).put("password", "a long password").finish()
  token = send(web.Client { site: web.site(url) }, "POST", path, login).at("token").text()
  web.Client { site: web.site(url), auth: web.bearer_from_secret(copy token, url) }
}

// The slowest kind to replay: 32 by 32, with 16 crates, of which 14 are blocked at every tide.
pub fn largest_level(last_row: Str) -> Text {
  var rows = ["*=".repeat(14) + "*###", "@$.".pad_end(32, '-')].map(row => "{row}")
  rows.grow_to(31, "-".repeat(32))
  rows.push(last_row.pad_end(32, '-'))
  tide = json.object().put("period", 2).put("toward", "right")
  json.object()
    .put("title", "🌊".repeat(80))
    .object("puzzle", json.object().put("rows", rows).object("tide", tide))
    .put("solution", longest_solution(0))
    .finish()
}

// Each of these takes 1,000 moves to win.
pub fn longest_solution(variant: Int) -> Text {
  "w".repeat(variant) + "du" + "w".repeat(997 - variant) + "r"
}
