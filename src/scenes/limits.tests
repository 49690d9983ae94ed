// A player's quota for a level, and their daily limit.
import tasks
import server/scenarios { TestClient, kill, move_clock, start }
import /src/helpers {
  around, draft, floating, leaky_beach, log_in, new_tester, ranking, refusal, release_bay,
  release_steps, sign_up, submit, until_midnight, waits_then_push,
}
import /src/limits_model
import /src/main { with_server }

with scenarios

test "a player has up to 100 solutions to a level, but can always show a shortcut" {
  with_server(() => {
    release_bay(log_in("dee"))
    ann = sign_up("ann")
    for extra in 0..100 {
      expect submit(ann, "drift", "w".repeat(3 + extra)).status() == 201
    }

    expect refusal(submit(ann, "drift", "rdu")) == "409 too_many_solutions"
    expect submit(ann, "drift", around).status() == 201
  })
}

test "the designer has no quota, and nor has a tester until she becomes a player" {
  with_server(() => {
    dee = log_in("dee")
    release_bay(dee)
    tess = new_tester(dee, "tess")
    for extra in 0..101 {
      for member in [dee, tess] {
        expect submit(member, "drift", "w".repeat(3 + extra)).status() == 201
      }
    }

    _ = dee.delete("/testers/tess")
    expect refusal(submit(tess, "drift", "rdu")) == "409 too_many_solutions"
    _ = dee.put("/testers/tess", "")
    expect submit(tess, "drift", "rdu").status() == 201
  })
}

test "a tester's shortcut is kept however many solutions she has, and stops a later claim" {
  with_server(() => {
    dee = log_in("dee")
    tess = new_tester(dee, "tess")
    _ = dee.put("/levels/drift", draft(leaky_beach, "www"))
    for waits in 3..=402 {
      expect submit(tess, "drift", "w".repeat(waits)).status() == 201
    }

    expect submit(tess, "drift", around).status() == 201
    expect refusal(dee.put("/levels/drift", floating(leaky_beach))) == "409 shortcut"
  })
}

test "the quota doesn't keep out a player's new record" {
  with_server(() => {
    release_bay(log_in("dee"))
    ann = sign_up("ann")
    for waits in 1..=100 {
      expect submit(ann, "shove", "w".repeat(waits) + "r").status() == 201
    }

    expect refusal(submit(ann, "shove", "wrw")) == "409 too_many_solutions"
    expect submit(ann, "shove", "r").status() == 201
  })
}

// Stores 100 solutions to each of these levels, from 101 moves down to 2.
fn beat_own_records(member: TestClient, levels: [Str]) {
  for id in levels {
    for length in reverse 2..=101 {
      expect submit(member, id, waits_then_push(length)).status() == 201
    }
  }
}

test "past 300 solutions in a day, a player stores only those that earn credit or disprove a claim" {
  with_server(() => {
    release_steps(log_in("dee"))
    (ann, bob) = (sign_up("ann"), sign_up("bob"))
    beat_own_records(ann, ["a", "b", "c"])
    expect refusal(submit(ann, "a", "r")) == "429 daily_limit"
    expect ranking("a") == "1 ann 2"
    expect submit(bob, "a", "r").status() == 201

    // A repeat, and every other refusal, comes first.
    expect submit(ann, "a", "wr").status() == 200
    expect refusal(submit(ann, "a", "l")) == "422 blocked_move"
    expect refusal(submit(ann, "a", waits_then_push(201))) == "409 too_many_solutions"

    expect submit(ann, "d", "wr").status() == 201
    expect refusal(submit(ann, "d", "r")) == "429 daily_limit"
    expect submit(ann, "drift", "www").status() == 201
    expect refusal(submit(ann, "drift", "wwww")) == "429 daily_limit"
    shortcut = submit(ann, "drift", around)
    expect shortcut.status() == 201 and shortcut.json_at("bypassed") == `["float"]`

    kill()
    start([])
    expect refusal(submit(ann, "a", "r")) == "429 daily_limit"

    // The wait is rounded up to whole seconds.
    move_clock(until_midnight() - 1_500ms)
    expect submit(ann, "a", "r").header("retry-after") == "2"
    move_clock(until_midnight())
    record = submit(ann, "a", "r")
    expect record.status() == 201 and record.json_at("is_record") == "true"
  })
}

test "what a tester stored counts toward the day's limit once she's a player" {
  with_server(() => {
    dee = log_in("dee")
    release_steps(dee)
    tess = new_tester(dee, "tess")
    beat_own_records(tess, ["a", "b", "c"])
    expect submit(tess, "a", "r").status() == 201
    _ = dee.delete("/testers/tess")
    expect refusal(submit(tess, "b", "r")) == "429 daily_limit"
  })
}

test "of solutions that race for a player's 300th place, just one is stored" {
  set_time_limit(5m)
  with_server(() => {
    release_steps(log_in("dee"))
    ann = sign_up("ann")
    beat_own_records(ann, ["a", "b"])
    for length in 2..=100 { _ = submit(ann, "c", waits_then_push(length)) }

    ids = ["a", "b", "c"]
    replies = simulate(only: [], () => tasks.map_index(3, i => submit(ann, ids[i], "r")))
    expect replies.map(reply => reply.status()).sorted() == [201, 429, 429]
  })
}

test "the quota and the daily limit agree with a plain list of what was stored" {
  set_time_limit(5m)
  var seen = Set<Text>()
  for seed in 0..4 {
    with_server(() => seen.add_all(limits_model.compare(u64(seed), 20)))
  }

  expect seen.keys().sorted() == [
    "a disproof",
    "a disproof past 300",
    "a repeat",
    "both limits",
    "credit",
    "credit past 300",
    "no limits",
    "no limits past 300",
    "the daily limit",
    "the quota",
    "within the limits",
  ]
}
