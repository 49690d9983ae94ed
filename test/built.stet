// What the scripts that run the built server share.
import exec
import json { Json }
import settings
import tasks
import web

pub const max_players = 590     // One address may sign up 600 at once.
pub const solutions_each = 100  // This is a player's quota for a level.

// Starts the server, and waits until it says that it's ready.
pub fn start() -> exec.Child {
  program = settings.program("PROGRAM") else panic("PROGRAM isn't set")
  options = exec.Start {
    output: :pipe,
    overrides: exec.any_environment(),
    settings: [
      exec.EnvVar { name: "DESIGNER_NAME", value: "dee" },
      exec.EnvVar { name: "DESIGNER_PASSWORD", value: "a long password" },
    ],
  }

  :started(server) = exec.start(program, options) else panic("the server didn't start")
  if Exec.stream(server, :output)?.next() is none { panic("the server didn't start") }
  server
}

// Whatever is still there afterward was really on the disk.
pub fn kill_and_restart(edit server: exec.Child) {
  _ = exec.stop(server, :kill, 0s)
  server = start()
}

pub fn send(api: web.Client, method: Str, path: Url, body: Text) -> json.Doc {
  json.parse(api.request(path, web.Request { method, body: :json(body) }).body)
}

pub fn signed_in(url: Url, path: Url, name: Str) -> web.Client {
  login = json.object().put("name", name).put("password", "a long password").finish()
  token = send(web.Client { site: web.site(url) }, "POST", path, login).at("token").text()
  web.Client { site: web.site(url), auth: web.bearer_from_secret(copy token, url) }
}

// Releases these drafts, in a pack that assumes the tricks of `largest_level`.
pub fn release_pack(designer: web.Client, id: Str, levels: [Text]) {
  pack = json.object().put("title", "A pack").put("levels", levels)
  _ = send(designer, "PUT", "/packs/{id}", pack.put("assumes", ["push", "block"]).finish())
  _ = send(designer, "POST", "/packs/{id}/release", `{}`)
}

pub fn submit(player: web.Client, level: Str, moves: Str) {
  _ = send(player, "POST", "/levels/{level}/solutions", json.object().put("moves", moves).finish())
}

// The players with numbers in `first..end` join, and fill their quotas for the level. `solution_of`
// takes a player's number, and which of their solutions it is.
pub fn crowd(
  url: Url,
  level: Str,
  first: Int,
  end: Int,
  solution_of: concurrent fn(Int, Int) -> Text,
) {
  _ = tasks.map_index(end - first, max_tasks: 16, i => {
    player = signed_in(url, "/join", "player{first + i}")
    for variant in 0..solutions_each { submit(player, level, solution_of(first + i, variant)) }
  })
}

const longest_title: Text = "🌊".repeat(80)

// The slowest kind to replay: 32 by 32, with 16 crates, of which 14 are blocked at every tide.
pub fn largest_level(last_row: Str, title: Str = longest_title) -> Text {
  var rows = ["*=".repeat(14) + "*###", "@$.".pad_end(32, '-')].map(row => "{row}")
  rows.grow_to(31, "-".repeat(32))
  rows.push(last_row.pad_end(32, '-'))
  tide = json.object().put("period", 2).put("toward", "right")
  json.object()
    .put("title", title)
    .object("puzzle", json.object().put("rows", rows).object("tide", tide))
    .put("solution", longest_solution(0))
    .finish()
}

// Each of these takes 1,000 moves to win.
pub fn longest_solution(variant: Int) -> Text {
  "w".repeat(variant) + "du" + "w".repeat(997 - variant) + "r"
}
