// These tests run the real server on a simulated network, disk and clock.
import server/scenarios { TestClient, anonymous, as_user, kill, start }

const designer_settings: List<Text> = ["DESIGNER_NAME=dee", "DESIGNER_PASSWORD=dee password"]

fn with_server(scene: fn()) { scenarios.run(main, settings: designer_settings, scene) }

fn sign_up(name: Str) -> TestClient {
  as_user(name).with_login(anonymous().post("/join", "name={name}&password={name}+password", :form))
}

fn log_in(name: Str) -> TestClient {
  as_user(name)
    .with_login(anonymous().post("/login", "name={name}&password={name}+password", :form))
}

test "only the designer drafts a level, and it survives a crash" with scenarios {
  with_server(() => {
    draft = `{"title":"Shove","puzzle":{"rows":["@$."],"tide":{"period":3,"toward":"up"}}}`
    dee = log_in("dee")
    expect anonymous().put("/levels/shove", draft).status() == 401
    expect sign_up("ann").put("/levels/shove", draft).status() == 403
    expect dee.put("/levels/shove", draft.replace("@", "-")).status() == 400
    expect dee.put("/levels/shove", draft).status() == 201

    kill()
    start([])
    expect dee.put("/levels/shove", draft).status() == 200
  })
}
