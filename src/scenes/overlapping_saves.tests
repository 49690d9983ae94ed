// Saves and publishes of one level that overlap. test/overlapping_saves.stet tries them in real
// time.
import tasks
import server/scenarios { kill, set_disk_fault, start, wait }
import /src/arrivals_model { arrived_as }
import /src/helpers {
  draft, floating, leaky_beach, log_in, publish, refusal, release_drift, rows, sealed_beach, stage,
}
import /src/main { with_chosen_arrivals, with_server }

with scenarios

fn drift_titled(title: Str, solution: Str = "www") -> Text {
  draft(leaky_beach, solution, "float", title: title)
}

test "a save that a correction has overtaken changes nothing, until it's sent again" {
  with_chosen_arrivals(() => {
    dee = log_in("dee")
    release_drift(dee)
    arrived_as(2)
    expect dee.put("/levels/drift", drift_titled("Corrected")).int_at("level.revision") == 2
    (keyed, slow) = (dee.with_header("idempotency-key", "once"), drift_titled("Slow", "rlw"))
    arrived_as(1)
    expect refusal(keyed.put("/levels/drift", slow)) == "409 superseded"

    kill()
    start([])
    expect rows(dee.get("/levels"), "title revision") == "Corrected 2"
    expect rows(dee.get("/levels/drift/solutions"), "moves") == "www, www"
    expect keyed.put("/levels/drift", slow).int_at("level.revision") == 3
  })
}

test "a save that the disk refuses supersedes nothing, and an accepted one outlasts the fault" {
  with_chosen_arrivals(() => {
    dee = log_in("dee")
    release_drift(dee)
    arrived_as(2)
    expect dee.put("/levels/drift", drift_titled("A beach")).int_at("level.revision") == 1
    set_disk_fault(each(:full, :error))
    arrived_as(4)
    expect dee.put("/levels/drift", drift_titled("Unsaved")).status() >= 500
    set_disk_fault(:ok)
    wait(1m)

    arrived_as(1)
    expect refusal(dee.put("/levels/drift", drift_titled("First"))) == "409 superseded"
    arrived_as(3)
    expect dee.put("/levels/drift", drift_titled("Third")).int_at("level.revision") == 2
  })
}

type Overlapping = List<arrivals_model.Request> where it.size <= 8

test "a save or a publish is superseded just if a later one for its level was accepted" (
  requests: Overlapping,
) {
  set_time_limit(5m)
  with_chosen_arrivals(() => arrivals_model.compare(requests))
}

test "of saves and a publish that race, each is either superseded or makes a revision" {
  with_server(() => {
    dee = log_in("dee")
    release_drift(dee)
    _ = stage(dee, "drift", floating(sealed_beach))
    replies = simulate(only: [], () => tasks.map_index(3, i => {
      if i == 0 {
        publish(dee, "drift", 1)
      } else {
        dee.put("/levels/drift", drift_titled("Save {i}"))
      }
    }))

    refused = replies.filter(reply => reply.status() != 200)
    expect refused.size < 3 and refused.all(reply => refusal(reply) == "409 superseded")
    expect dee.get("/levels/drift").int_at("revision") == 4 - refused.size
    expect dee.get("/levels/drift/trial").status()
      == if replies[0].status() == 200 { 404 } else { 200 }
  })
}
