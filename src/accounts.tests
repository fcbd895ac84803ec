// Scenes in which members are added, log in and are shut out.
import tasks
import server/scenarios { anonymous, checkpoint, start }
import ./scenes { disable, new_carrier, with_server }

test "only a supervisor adds members and lists them" with scenarios {
  with_server(() => {
    (sofia, ana) = (scenes.log_in("sofia"), new_carrier("ana"))
    expect scenes.add_member(anonymous(), "bia", "carrier").status() == 401
    expect scenes.add_member(ana, "bia", "carrier").status() == 403
    expect ana.get("/members").status() == 403
    expect scenes.add_member(sofia, "ana", "carrier").status() == 409

    expect scenes.add_member(sofia, "bia", "supervisor").status() == 201
    listed = scenes.log_in("bia").get("/members")
    expect listed.int_at("members.size") == 3
    expect listed.text_at("members.1.role") == "carrier"
    expect listed.text_at("members.2.role") == "supervisor"
  })
}

test "a disabled carrier is shut out" with scenarios {
  with_server(() => {
    (sofia, ana) = (scenes.log_in("sofia"), new_carrier("ana"))
    id = sofia.get("/members").text_at("members.1.id")
    expect ana.post("/members/{id}/disable", "").status() == 403
    expect sofia.post("/members/{id}/disable", "").status() == 204
    expect ana.post("/logout", "").status() == 401
    expect anonymous().post("/login", "name=ana&password=ana+password", :form).status() == 403
  })
}

fn login_status(name: Str) -> Int {
  anonymous().post("/login", "name={name}&password={name}+password", :form).status()
}

fn restart_naming(name: Str) {
  start(["SUPERVISOR_NAME={name}", "SUPERVISOR_PASSWORD={name} password"])
}

test "only a supervisor from the settings shuts out another, and never themselves" with scenarios {
  with_server(() => {
    sofia = scenes.log_in("sofia")
    for name in ["rui", "lia"] {
      expect scenes.add_member(sofia, name, "supervisor").status() == 201
    }

    rui = scenes.log_in("rui")
    expect disable(rui, each("lia", "sofia", "rui")) == 403 and disable(sofia, "sofia") == 403

    expect disable(sofia, "rui") == 204
    expect rui.get("/map").status() == 401
      and scenes.add_member(rui, "bia", "carrier").status() == 401
    expect login_status("rui") == 403
  })
}

test "a new name in the settings can shut out all who came before, and any made later"
    with scenarios {
  with_server(() => {
    sofia = scenes.log_in("sofia")
    expect scenes.add_member(sofia, "rui", "supervisor").status() == 201
    restart_naming("marta")
    marta = scenes.log_in("marta")
    expect scenes.add_member(sofia, "lia", "supervisor").status() == 201
    for i in 0..4 {
      expect marta.get("/members").text_at("members.{i}.role") == "supervisor"
    }

    expect disable(sofia, "marta") == 403 and disable(marta, "marta") == 403
    for name in ["sofia", "rui", "lia"] { expect disable(marta, name) == 204 }
    expect sofia.get("/map").status() == 401 and login_status("sofia") == 403

    restart_naming("nina")
    expect disable(marta, "nina") == 403 and disable(scenes.log_in("nina"), "marta") == 204
  })
}

test "a name that's in use gains nothing from the settings" with scenarios {
  with_server(() => {
    sofia = scenes.log_in("sofia")
    for name in ["rui", "lia"] {
      expect scenes.add_member(sofia, name, "supervisor").status() == 201
    }

    restart_naming("rui")
    expect disable(scenes.log_in("rui"), "lia") == 403

    restart_naming("marta")
    restart_naming("sofia")
    expect disable(sofia, "marta") == 403 and disable(scenes.log_in("marta"), "sofia") == 204
    restart_naming("sofia")
    expect login_status("sofia") == 403
  })
}

test "restarting with the same settings doesn't warn that the supervisor is missing"
    with scenarios {
  with_server(() => {
    since = checkpoint()
    start([])
    expect not since.was_logged("no working admin")

    restart_naming("marta")
    expect disable(scenes.log_in("marta"), "sofia") == 204
    restart_naming("sofia")
    expect since.was_logged("no working admin")
  })
}

test "a supervisor who's making an account while being shut out makes none afterwards"
    with scenarios {
  with_server(() => {
    sofia = scenes.log_in("sofia")
    expect scenes.add_member(sofia, "rui", "supervisor").status() == 201
    rui = scenes.log_in("rui")
    results = simulate(only: [], () => tasks.map_index(2, i => {
      if i == 0 {
        return Int(scenes.add_member(rui, "spare", "supervisor").status())
      }

      expect disable(sofia, "rui") == 204
      sofia.get("/members").int_at("members.size")
    }))

    // The list that Sofia saw once he was out has every account that he made.
    expect sofia.get("/members").int_at("members.size") == results[1]
    expect (results[0] == 201) == (results[1] == 3)
  })
}

test "a carrier replaces the password that they were given" with scenarios {
  with_server(() => {
    change = `{"password":"ana password","new_password":"known only to her"}`
    expect new_carrier("ana").post("/password", change).status() == 200
    expect anonymous().post("/login", "name=ana&password=ana+password", :form).status() == 401
    expect anonymous().post("/login", "name=ana&password=known+only+to+her", :form).status() == 200
  })
}
