// These tests run the real server on a simulated network, disk and clock.
import server/scenarios { Reply, TestClient, anonymous, as_user, kill, start }

fn with_server(scene: fn()) {
  settings = ["SUPERVISOR_NAME=sofia", "SUPERVISOR_PASSWORD=sofia password"]
  scenarios.run(main, settings: settings, scene)
}

fn log_in(name: Str) -> TestClient {
  as_user(name)
    .with_login(anonymous().post("/login", "name={name}&password={name}+password", :form))
}

fn add_member(supervisor: TestClient, name: Str, role: Str) -> Reply {
  supervisor.post(
    "/members",
    "\{\"name\":\"{name}\",\"password\":\"{name} password\",\"role\":\"{role}\"}",
  )
}

fn new_carrier(name: Str) -> TestClient {
  expect add_member(log_in("sofia"), name, "carrier").status() == 201
  log_in(name)
}

test "only a supervisor adds members and lists them" with scenarios {
  with_server(() => {
    (sofia, ana) = (log_in("sofia"), new_carrier("ana"))
    expect add_member(anonymous(), "bia", "carrier").status() == 401
    expect add_member(ana, "bia", "carrier").status() == 403
    expect ana.get("/members").status() == 403
    expect add_member(sofia, "ana", "carrier").status() == 409

    expect add_member(sofia, "bia", "supervisor").status() == 201
    listed = log_in("bia").get("/members")
    expect listed.int_at("members.size") == 3
    expect listed.text_at("members.1.role") == "carrier"
    expect listed.text_at("members.2.role") == "supervisor"
  })
}

test "a disabled carrier is shut out" with scenarios {
  with_server(() => {
    (sofia, ana) = (log_in("sofia"), new_carrier("ana"))
    id = sofia.get("/members").text_at("members.1.id")
    expect ana.post("/members/{id}/disable", "").status() == 403
    expect sofia.post("/members/{id}/disable", "").status() == 204
    expect ana.post("/logout", "").status() == 401
    expect anonymous().post("/login", "name=ana&password=ana+password", :form).status() == 403
  })
}

test "a carrier replaces the password that they were given" with scenarios {
  with_server(() => {
    change = `{"password":"ana password","new_password":"known only to her"}`
    expect new_carrier("ana").post("/password", change).status() == 200
    expect anonymous().post("/login", "name=ana&password=ana+password", :form).status() == 401
    expect anonymous().post("/login", "name=ana&password=known+only+to+her", :form).status() == 200
  })
}

test "each sync makes a new version, even after a crash" with scenarios {
  with_server(() => {
    sofia = log_in("sofia")
    upload = `{"changes":[{"type":"add_junction","name":"the bus stop"}]}`
    expect anonymous().post("/syncs", upload).status() == 401
    expect sofia.post("/syncs", upload).body == `{"map_version":1,"ids":[1]}`

    kill()
    start([])
    expect sofia.post("/syncs", upload).body == `{"map_version":2,"ids":[2]}`
  })
}
