// Revises a level whose solutions take a long time to replay, and then previews and publishes a
// trial of it, while players go on submitting.
// The store gives up on a change that keeps another waiting for 10 s.
import exec
import json
import settings
import tasks
import web
import /test/built {
  crowd, largest_level, longest_solution, max_players, release_pack, send, signed_in,
  solutions_each, start, submit,
}

const longest_wait = 5s

// No two players have the same moves, so each solution needs a replay of its own.
fn solution_of(player: Int, variant: Int) -> Text {
  "w".repeat(player) + "du" + "w".repeat(variant) + "du" + "w".repeat(995 - player - variant) + "r"
}

fn keep_submitting(player: web.Client) {
  for variant in 0..solutions_each {
    began = Clock.monotonic()
    submit(player, "crowded", longest_solution(variant))
    if Clock.monotonic() - began > longest_wait { panic("a player had to wait for the replays") }
    _ = Timer.sleep(300ms)
  }
}

fn preview_and_publish(dee: web.Client) {
  patient = web.Request { method: "GET", timeout: 10m }
  check = json.parse(dee.request("/levels/crowded/trial/check", patient).body)
  if check.at("records").at("stands").int() != max_players + 2 { panic("a record isn't previewed") }

  previewed = dee.request("/levels/crowded/trial/records?limit=200", patient).body
  publishing = web.Request { method: "POST", body: :json(`{"trial":1}`), timeout: 10m }
  _ = dee.request("/levels/crowded/trial/publish", publishing)
  published = dee.get("/levels/crowded/revisions/3/records?limit=200").body
  if json.parse(published).at("items").json() != json.parse(previewed).at("items").json() {
    panic("the standings aren't as they were previewed")
  }
}

fn main() {
  url = settings.url("URL") else panic("URL isn't set")
  server = start()
  dee = signed_in(url, "/login", "dee")
  _ = send(dee, "PUT", "/levels/crowded", largest_level(""))
  release_pack(dee, "busy", ["crowded"])
  crowd(url, "crowded", 0, max_players, solution_of)

  latecomer = signed_in(url, "/join", "latecomer")
  submit(latecomer, "crowded", longest_solution(0))
  revision = web.Request { method: "PUT", body: :json(largest_level("#")), timeout: 10m }
  _ = tasks.all(() => dee.request("/levels/crowded", revision), () => keep_submitting(latecomer))

  latest = json.parse(dee.get("/levels/crowded/revisions").body).at("items").item(0)
  if latest.at("records").at("stands").int() != max_players + 1 { panic("a record is lost") }

  _ = send(dee, "PUT", "/levels/crowded/trial", largest_level("##"))
  last_player = signed_in(url, "/join", "last")
  submit(last_player, "crowded", longest_solution(0))
  _ = tasks.all(() => preview_and_publish(dee), () => keep_submitting(last_player))
  _ = exec.stop(server, :term, 10s)
}
