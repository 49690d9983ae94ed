// These tests run the real server on a simulated network, disk and clock.
import server/scenarios { anonymous, kill, start }
import ./helpers { designer_settings, draft, log_in, refusal, sign_up }

with scenarios

fn with_server(scene: fn()) { scenarios.run(main, settings: designer_settings, scene) }

test "only the designer drafts a level, and it survives a crash" {
  with_server(() => {
    (dee, shove) = (log_in("dee"), draft("@$.", "r"))
    expect anonymous().put("/levels/shove", shove).status() == 401
    expect sign_up("ann").put("/levels/shove", shove).status() == 403
    expect dee.put("/levels/shove", draft("-$.", "r")).status() == 400
    expect dee.put("/levels/shove", shove).status() == 201

    kill()
    start([])
    expect dee.put("/levels/shove", shove).status() == 200
  })
}

test "a level is saved only with a solution that wins, and uses the tricks that it requires" {
  with_server(() => {
    dee = log_in("dee")
    expect refusal(dee.put("/levels/a", draft("@$-=.", "r"))) == "422 not_a_win"
    expect dee.put("/levels/a", draft("@$-=.", "rr")).text_at("message") == "Move 2 is blocked."
    expect refusal(dee.put("/levels/a", draft("@$-=.", "rww", "float climb")))
      == "422 trick_not_used"
    expect dee.put("/levels/a", draft("@$-=.", "rww", "float float")).status() == 400
    expect dee.put("/levels/a", draft("@$-=.", each("", "rwx"))).status() == 400
    expect dee.get("/levels/a").status() == 404

    expect dee.put("/levels/a", draft("@$-=.", "rwwl", "float")).status() == 201
    expect dee.get("/levels/a/design").json_at("uses") == `["push","float"]`
    level = dee.get("/levels/a")
    expect level.json_at("requires") == `["float"]` and level.int_at("par") == 3
    expect not level.contains("rww")
  })
}
