// These scenes try every route of the server together. Those about one topic are in src/scenes/.
import server/access_test { Customer }
import server/request_search
import server/scenarios { anonymous }
import server/two_worlds
import ./listing { Listing }
import ./samples { cottage }
import ./scenes/agency {
  add, add_agent, add_cottage, assign, describe, export_file, log_in, new_agent, respond_to_all,
  stage, to_sold,
}
import ./scenes/portals { with_limits }

pub fn with_server(scene: fn()) {
  settings: List<Text> = ["COORDINATOR_NAME=cora", "COORDINATOR_PASSWORD=cora password"]
  scenarios.run(main, settings: settings, scene)
}

test "no reply to Bo depends on what's in Ann's listing" with scenarios {
  set_time_limit(5m)
  secret = each(
    `{"address":{"house":"3","street":"Quay Side","is_hidden":true}}`,
    `{"title":"On Elm Street","address":{"is_hidden":true}}`,  // It's held.
    to_sold,
  )

  two_worlds.run(with_server, worlds => {
    cora = log_in("cora")
    expect describe(cora, with_limits()) == 201
    (ann, bo) = (new_agent(cora, "ann"), new_agent(cora, "bo"))
    (path, _) = ("/listings/{add_cottage(ann)}", add_cottage(bo))
    _ = respond_to_all(cora, export_file(cora), "accepted")
    _ = worlds.secretly_either(
      owner: ann,
      outsiders: [bo, anonymous()],
      () => ann.patch(path, secret),
      () => ann.patch(path, `{"price":1}`),
    )

    staged = stage(cora)
    worlds.also_get([path, staged, "{staged}?limit=1", "/listings?limit=1"])
  })
}

// To the next two tests, each agent is a customer whose data is kept from the others.
fn set_up_agent(name: Str) -> Customer {
  cora = log_in("cora")
  id = add_agent(cora, name)
  (agent, spare) = (log_in(name), log_in(name))
  reference = add(agent, Listing { ..cottage(), title: "Cottage of {name}" })
  expect describe(cora, with_limits()) is 200 | 201
  _ = respond_to_all(cora, export_file(cora), "accepted")
  _ = assign(cora, reference, id)

  Customer {
    people: [agent],
    staff: [cora],
    staff_only: [
      "/agents/*",
      "PUT /portals/:portal",
      "POST /portals/:portal/*",
      "PUT /listings/:reference/agent",
      "DELETE /listings/:reference",
    ],
    leavers: [(spare, spare.new_request("POST", "/logout", ""))],
  }
}

test "each route keeps agents apart" with scenarios {
  set_time_limit(5m)

  // An export is the whole agency's, and this list says nothing about its listings.
  access_test.run(with_server, set_up_agent, [:shared_reply("GET /portals/:portal/exports")])
}

test "no sequence of requests breaks a rule" (seed: request_search.Seed) with scenarios {
  set_time_limit(5m)
  request_search.run(with_server, seed, set_up_agent)
}
