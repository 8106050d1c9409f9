// These tests run the real server on a simulated network, disk and clock.
import json
import server/scenarios { TestClient, anonymous, as_user }
import ./samples { cottage }

fn with_server(scene: fn()) {
  settings: List<Text> = ["COORDINATOR_NAME=cora", "COORDINATOR_PASSWORD=cora password"]
  scenarios.run(main, settings: settings, scene)
}

fn log_in(name: Str) -> TestClient {
  as_user(name)
    .with_login(anonymous().post("/login", "name={name}&password={name}+password", :form))
}

test "a listing is given a reference, and needs a login" with scenarios {
  with_server(() => {
    expect anonymous().post("/listings", json.encode(cottage())).status() == 401
    created = log_in("cora").post("/listings", json.encode(cottage()))
    expect created.status() == 201 and created.text_at("title") == "Stone cottage"
    expect not created.text_at("reference").is_empty()
  })
}

test "a listing that's malformed is refused" with scenarios {
  with_server(() => {
    cora = log_in("cora")
    for (good, bad) in [
      (`,"is_hidden":false`, ""),
      ("Stone cottage", " "),
      ("Stone cottage", `Stone\u0000`),
      ("house/cottage", "house//cottage"),
      ("250000", "-1"),
    ] {
      expect cora.post("/listings", json.encode(cottage()).replace(good, bad)).status() == 400
    }
  })
}
