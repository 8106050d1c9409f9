// Agents' accounts, and whose listing is whose.
import json
import server/scenarios { anonymous }
import ../main { with_server }
import ../samples { cottage }
import ./agency {
  add_agent, add_cottage, assign, export_file, log_in, new_agent, respond_to_all, standings,
  to_hidden, with_agency,
}
import ./portals { title_and_price }

test "only a coordinator adds and disables agents" with scenarios {
  with_server(() => {
    cora = log_in("cora")
    id = add_agent(cora, "ann")
    ann = log_in("ann")
    expect ann.post("/agents", `{"name":"bo","password":"a long password"}`).status() == 403
    expect ann.get("/agents").status() == 403 and ann.delete("/agents/{id}").status() == 403
    expect cora.get("/agents").int_at("agents.size") == 2

    expect cora.delete("/agents/{id}").status() == 204
    expect ann.post("/listings", json.encode(cottage())).status() == 401
  })
}

test "an agent replaces the password that they were given" with scenarios {
  with_server(() => {
    _ = add_agent(log_in("cora"), "ann")
    change = `{"old_password":"ann password","password":"only ann knows"}`
    expect log_in("ann").put("/password", change).status() == 200
    expect anonymous().post("/login", "name=ann&password=ann+password", :form).status() == 401
    expect anonymous().post("/login", "name=ann&password=only+ann+knows", :form).status() == 200
  })
}

test "a listing is its agent's until a coordinator gives it to another" with scenarios {
  with_server(() => {
    cora = log_in("cora")
    (ann, bo_id) = (new_agent(cora, "ann"), add_agent(cora, "bo"))
    (bo, reference) = (log_in("bo"), add_cottage(ann))
    path = "/listings/{reference}"
    expect bo.get(path).status() == 404 and bo.patch(path, `{"price":1}`).status() == 404
    expect bo.get("/listings").int_at("listings.size") == 0
    expect ann.get("/listings").int_at("listings.size") == 1
    expect cora.get("/listings").int_at("listings.size") == 1

    expect assign(bo, reference, bo_id).status() == 403
    expect assign(cora, reference, "nobody").status() == 400
    expect assign(cora, reference, bo_id).status() == 200
    expect bo.get(path).status() == 200 and ann.get(path).status() == 404
  })
}

test "an agent can't replay a change to see a listing that's been given away" with scenarios {
  with_server(() => {
    cora = log_in("cora")
    (ann, bo_id) = (new_agent(cora, "ann"), add_agent(cora, "bo"))
    reference = add_cottage(ann)
    (path, repeater) = ("/listings/{reference}", ann.with_header("idempotency-key", "k"))
    for _ in 0..2 { expect repeater.patch(path, to_hidden).contains("Elm") }

    _ = assign(cora, reference, bo_id)
    expect not repeater.patch(path, to_hidden).contains("Elm")
  })
}

test "a disabled agent's listing is exported, and can't be given back to them" with scenarios {
  with_agency(title_and_price(), (cora, _) => {
    (bo_id, di_id) = (add_agent(cora, "bo"), add_agent(cora, "di"))
    a = add_cottage(log_in("bo"))
    expect cora.delete("/agents/{bo_id}").status() == 204
    first = export_file(cora)
    expect first.orders() == ["add {a}"]
    _ = respond_to_all(cora, first, "accepted")

    expect assign(cora, a, di_id).status() == 200
    expect standings(log_in("di"), first.path) == ["add delivered"]
    refused = assign(cora, a, bo_id)
    expect refused.status() == 400 and refused.text_at("error") == "unknown_agent"
    expect export_file(cora).rows.is_empty()
  })
}
