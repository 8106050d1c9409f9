// These tests run the real server on a simulated network, disk and clock.
import json
import server/scenarios { TestClient, anonymous, as_user }
import ./samples { cottage }

fn with_server(scene: fn()) {
  settings: List<Text> = ["COORDINATOR_NAME=cora", "COORDINATOR_PASSWORD=cora password"]
  scenarios.run(main, settings: settings, scene)
}

fn log_in(name: Str) -> TestClient {
  as_user(name)
    .with_login(anonymous().post("/login", "name={name}&password={name}+password", :form))
}

test "a listing is given a reference, and needs a login" with scenarios {
  with_server(() => {
    expect anonymous().post("/listings", json.encode(cottage())).status() == 401
    created = log_in("cora").post("/listings", json.encode(cottage()))
    expect created.status() == 201 and created.text_at("title") == "Stone cottage"
    expect not created.text_at("reference").is_empty()
  })
}

test "a listing that's malformed is refused" with scenarios {
  with_server(() => {
    cora = log_in("cora")
    for (good, bad) in [
      (`,"is_hidden":false`, ""),
      ("Stone cottage", " "),
      ("Stone cottage", `Stone\u0000`),
      ("house/cottage", "house//cottage"),
      ("250000", "-1"),
    ] {
      expect cora.post("/listings", json.encode(cottage()).replace(good, bad)).status() == 400
    }
  })
}

// Has the coordinator add an agent, and returns the agent's id.
fn add_agent(cora: TestClient, name: Str) -> Text {
  cora.post("/agents", json.object().put("name", name).put("password", "{name} password").finish())
    .text_at("id")
}

test "only a coordinator adds and disables agents" with scenarios {
  with_server(() => {
    cora = log_in("cora")
    id = add_agent(cora, "ann")
    ann = log_in("ann")
    expect ann.post("/agents", `{"name":"bo","password":"a long password"}`).status() == 403
    expect ann.get("/agents").status() == 403 and ann.delete("/agents/{id}").status() == 403
    expect cora.get("/agents").int_at("agents.size") == 2

    expect cora.delete("/agents/{id}").status() == 204
    expect ann.post("/listings", json.encode(cottage())).status() == 401
  })
}

test "an agent replaces the password that they were given" with scenarios {
  with_server(() => {
    _ = add_agent(log_in("cora"), "ann")
    change = `{"old_password":"ann password","password":"only ann knows"}`
    expect log_in("ann").put("/password", change).status() == 200
    expect anonymous().post("/login", "name=ann&password=ann+password", :form).status() == 401
    expect anonymous().post("/login", "name=ann&password=only+ann+knows", :form).status() == 200
  })
}
