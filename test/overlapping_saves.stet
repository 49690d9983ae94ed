// Saves a level while an earlier save of it is still replaying. That takes the built server, since
// a replay takes no time in a scene.
import exec
import json
import settings
import tasks
import web
import ./built {
  crowd, kill_and_restart, largest_level, max_players, release_pack, send, signed_in, start,
}

const replay_time = 3s
const head_start = 300ms  // for a request to arrive in

const first_players = 20

// Three in four begin by walking down to the last row.
fn solution_of(player: Int, variant: Int) -> Text {
  depth = if player % 4 == 0 { 1 } else { 30 }
  walk = "d".repeat(depth) + "u".repeat(depth)
  (walk + "w".repeat(player) + "du" + "w".repeat(variant) + "du").pad_end(999, 'w') + "r"
}

// Every solution is replayed to its end.
fn slow(title: Str) -> Text { largest_level("", title) }

// A rock soon stops three in four.
fn brisk(title: Str) -> Text { largest_level("#", title) }

// Every player's first move is blocked.
fn quick(title: Str, solution: Str = "r") -> Text {
  tide = json.object().put("period", 3).put("toward", "right")
  json.object()
    .put("title", title)
    .object("puzzle", json.object().put("rows", ["@$."]).object("tide", tide))
    .put("solution", solution)
    .finish()
}

// The status, and then the revision or the refusal's code, as in "200 2" or "409 superseded".
fn outcome(dee: web.Client, method: Str, path: Url, body: Text) -> Text {
  :response(reply) = dee.send(path, web.Request { method, body: :json(body), timeout: 10m })
    else panic("there's no reply")
  sent = json.parse(reply.body)
  if sent.at("error").opt_text() is some(code) { return "{reply.status} {code}" }
  "{reply.status} {sent.at("level").at("revision").int()}"
}

fn save(dee: web.Client, level: Text) -> Text { outcome(dee, "PUT", "/levels/big", level) }

fn publish(dee: web.Client, trial: Int) -> Text {
  outcome(dee, "POST", "/levels/big/trial/publish", json.object().put("trial", trial).finish())
}

// The title and the revision, as in "Slow 3".
fn live(dee: web.Client) -> Text {
  level = json.parse(dee.get("/levels/big").body)
  "{level.at("title").text()} {level.at("revision").int()}"
}

fn check(found: Str, wanted: Str) {
  if found == wanted { return }
  Console.print("got {found}, and not {wanted}")
  panic("a reply is wrong")
}

fn main() {
  url = settings.url("URL") else panic("URL isn't set")
  var server = start()
  dee = signed_in(url, "/login", "dee")
  check(save(dee, slow("Big")), "201 1")
  release_pack(dee, "busy", ["big"])

  // One build replays ten times as fast as another, so the first players show how many it takes.
  crowd(url, "big", 0, first_players, solution_of)
  began = Clock.monotonic()
  check(save(dee, slow("Big")), "200 1")
  needed = first_players * replay_time.micros() / (Clock.monotonic() - began).micros()
  crowd(url, "big", first_players, needed.clamp(first_players, max_players), solution_of)

  // A correction supersedes a save, which she may then send again.
  _ = tasks.all(
    () => check(save(dee, slow("Slow")), "409 superseded"),
    () => {
      _ = Timer.sleep(head_start)
      check(save(dee, quick("Corrected")), "200 2")
    },
  )

  kill_and_restart(edit server)
  check(live(dee), "Corrected 2")
  check(save(dee, slow("Slow")), "200 3")

  // A publish supersedes a save too.
  _ = send(dee, "PUT", "/levels/big/trial", quick("Published"))
  _ = tasks.all(
    () => check(save(dee, slow("Late")), "409 superseded"),
    () => {
      _ = Timer.sleep(head_start)
      check(publish(dee, 1), "200 4")
    },
  )

  // A save that makes no revision supersedes both a publish and a save that she hung up on.
  _ = send(dee, "PUT", "/levels/big/trial", slow("Tried"))
  _ = tasks.all(
    () => check(publish(dee, 2), "409 superseded"),
    () => {
      abandoned = web.Request { method: "PUT", body: :json(slow("Abandoned")), timeout: head_start }
      _ = dee.send("/levels/big", abandoned)
      check(save(dee, quick("Published")), "200 4")
    },
  )

  check(live(dee), "Published 4")
  check(publish(dee, 2), "200 5")

  // Neither another level's save nor a refused one supersedes anything.
  _ = tasks.all(
    () => check(save(dee, slow("Slow")), "200 6"),
    () => {
      _ = Timer.sleep(head_start)
      check(outcome(dee, "PUT", "/levels/other", quick("Other")), "201 1")
      check(save(dee, quick("Lost", solution: "w")), "422 not_a_win")
    },
  )

  // If the earlier one finishes first, both are accepted.
  _ = tasks.all(
    () => check(save(dee, brisk("First")), "200 7"),
    () => {
      _ = Timer.sleep(head_start)
      check(save(dee, slow("Second")), "200 8")
    },
  )

  check(live(dee), "Second 8")
  _ = exec.stop(server, :term, 10s)
}
