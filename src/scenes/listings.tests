// Adding and changing listings.
import json
import server/scenarios { anonymous }
import ../main { with_server }
import ../samples { cottage }
import ./agency { add_cottage, log_in, new_agent }

test "a listing is given a reference, and needs a login" with scenarios {
  with_server(() => {
    expect anonymous().post("/listings", json.encode(cottage())).status() == 401
    created = log_in("cora").post("/listings", json.encode(cottage()))
    expect created.status() == 201 and created.text_at("title") == "Stone cottage"
    expect not created.text_at("reference").is_empty()
  })
}

test "a listing that's malformed is refused" with scenarios {
  with_server(() => {
    cora = log_in("cora")
    for (good, bad) in [
      (`,"is_hidden":false`, ""),
      ("Stone cottage", " "),
      ("Stone cottage", `Stone\u0000`),
      ("house/cottage", "house//cottage"),
      ("250000", "-1"),
    ] {
      expect cora.post("/listings", json.encode(cottage()).replace(good, bad)).status() == 400
    }
  })
}

test "a change to a listing keeps what it leaves out" with scenarios {
  with_server(() => {
    ann = new_agent(log_in("cora"), "ann")
    path = "/listings/{add_cottage(ann)}"
    expect ann.patch(path, `{"address":{"is_hidden":true}}`).status() == 200
    expect ann.patch(path, `{"price":240000,"bedrooms":null}`).status() == 200
    expect ann.patch(path, `{"title":""}`).status() == 400

    saved = ann.get(path)
    expect saved.json_at("address.is_hidden") == "true" and saved.int_at("price") == 240_000
    expect saved.text_at("title") == "Stone cottage" and not saved.contains(`"bedrooms"`)
  })
}
