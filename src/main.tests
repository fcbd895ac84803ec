// These tests run the real server on a simulated network, disk and clock.
import server/scenarios { TestClient, anonymous, as_user, kill, start }

fn with_server(scene: fn()) {
  settings = ["SUPERVISOR_NAME=sofia", "SUPERVISOR_PASSWORD=sofia password"]
  scenarios.run(main, settings: settings, scene)
}

fn log_in(name: Str) -> TestClient {
  as_user(name)
    .with_login(anonymous().post("/login", "name={name}&password={name}+password", :form))
}

test "each sync makes a new version, even after a crash" with scenarios {
  with_server(() => {
    sofia = log_in("sofia")
    upload = `{"changes":[{"type":"add_junction","name":"the bus stop"}]}`
    expect anonymous().post("/syncs", upload).status() == 401
    expect sofia.post("/syncs", upload).body == `{"map_version":1,"ids":[1]}`

    kill()
    start([])
    expect sofia.post("/syncs", upload).body == `{"map_version":2,"ids":[2]}`
  })
}
