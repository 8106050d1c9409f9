// These tests run the real server on a simulated network, disk and clock.
import json
import tasks
import server/access_test { Customer }
import server/request_search
import server/scenarios { anonymous, kill, start, TestClient }
import server/two_worlds
import ./listing { Listing, Sentence }
import ./samples { cottage, hidden_home, in_locality, optional, shown_home }
import ./scenes/agency {
  add, add_agent, add_cottage, assign, casa_export, change, counts, describe, download, export_file,
  File, log_in, new_agent, respond, respond_to_all, stage, standings, to_hidden, to_off_market,
  to_sold, to_uncategorized, with_agency,
}
import ./scenes/portals {
  closing_row, in_casa_format, parks_rejected, resends_all, title_and_price, with_codes,
  with_limits, without_limits,
}

pub fn with_server(scene: fn()) {
  settings: List<Text> = ["COORDINATOR_NAME=cora", "COORDINATOR_PASSWORD=cora password"]
  scenarios.run(main, settings: settings, scene)
}

test "a correction that's made while an export is being staged isn't missed" with scenarios {
  with_agency(with_limits(), (cora, ann) => {
    reference = add_cottage(ann)
    _ = simulate(only: [], () => tasks.map_index(2, task => {
      if task == 0 { _ = stage(cora) } else { change(ann, reference, `{"price":1}`) }
    }))

    reply = cora.post("/portals/homefind/exports/1/download", "")
    expect reply.status() == 409 or reply.body.lines()[1].ends_with(",1")
  })
}

test "an address that's hidden while an export is being staged isn't exported" with scenarios {
  with_agency(with_limits(), (cora, ann) => {
    reference = add_cottage(ann)
    _ = simulate(only: [], () => tasks.map_index(2, task => {
      if task == 0 { _ = stage(cora) } else { change(ann, reference, to_hidden) }
    }))

    reply = cora.post("/portals/homefind/exports/1/download", "")
    expect reply.status() is 200 | 409 and not reply.contains("Elm")
  })
}

test "a neighbor's advert loses the sentence that gives a hidden address" with scenarios {
  with_agency(with_limits(), (cora, ann) => {
    neighbor = add_cottage(ann)
    change(ann, neighbor, `{"address":{"house":"14"}}`)
    change(ann, neighbor, `{"description":[{"text":"Next to 12 Elm St.","is_optional":true}]}`)
    path = stage(cora)

    _ = ann.post(
      "/listings",
      json.encode(cottage()).replace(`"is_hidden":false`, `"is_hidden":true`),
    )
    expect cora.post("{path}/download", "").text_at("error") == "stale"
    file = export_file(cora)
    expect file.actions() == "add add" and file.text.contains("14 Elm Street")
    expect not file.text.contains("12 Elm")
  })
}

test "one agent's repetitive listings don't stop an export" with scenarios {
  with_agency(with_limits(), (cora, ann) => {
    var listing = cottage()
    listing.address.house = "1 ".repeat(150)
    listing.address.is_hidden = true
    for count in 1..=150 {
      listing.address.street = "1 ".repeat(count)
      expect ann.post("/listings", json.encode(listing)).status() == 201
    }

    change(ann, add_cottage(ann), `{"description":[{"text":"` + "1 ".repeat(4_000) + `"}]}`)
    expect cora.post("/portals/homefind/exports", "").status() == 201
  })
}

test "a listing can be deleted once it's withdrawn, and late responses are still taken"
    with scenarios {
  with_agency(with_limits(), (cora, ann) => {
    reference = add_cottage(ann)
    (path, addition) = ("/listings/{reference}", export_file(cora))
    expect cora.delete(path).text_at("error") == "available"
    change(ann, reference, to_sold)
    withdrawal = export_file(cora)
    expect cora.delete(path).text_at("error") == "not_withdrawn"

    _ = respond_to_all(cora, withdrawal, "accepted")
    expect ann.delete(path).status() == 403 and cora.delete(path).status() == 204
    expect ann.get(path).status() == 404 and ann.get(withdrawal.path).int_at("listings.size") == 0
    expect respond_to_all(cora, addition, "accepted").int_at("outdated") == 1
    expect download(cora, withdrawal.path).actions() == "" and export_file(cora).actions() == ""
  })
}

fn sell_and_delete(cora: TestClient, reference: Str) {
  change(cora, reference, to_sold)
  expect respond_to_all(cora, export_file(cora), "accepted").status() == 200
  expect cora.delete("/listings/{reference}").status() == 204
}

const dropped_neighbor = `[{"text":"Next to 12 Elm Street.","reason":"reveals_address"}]`

test "a hidden address is still screened once its listing is deleted" with scenarios {
  with_agency(without_limits(), (cora, ann) => {
    twelve = add(ann, hidden_home("12", "Elm Street"))
    description: List<Sentence> = [
      Sentence { text: "Two bedrooms." },
      optional("Next to 12 Elm Street."),
    ]
    _ = add(ann, Listing { ..shown_home("14", "Elm Street"), description })
    _ = respond_to_all(cora, export_file(cora), "accepted")
    sell_and_delete(cora, twelve)
    kill()
    start([])

    file = export_file(cora)
    expect file.rows.is_empty()
    expect ann.get(file.path).json_at("listings.0.dropped") == dropped_neighbor
    expect cora.get("/listings").int_at("listings.size") == 1

    _ = add(ann, Listing { ..shown_home("16", "Elm Street"), title: "We sold 12 Elm St" })
    _ = add(ann, shown_home("12", "Elm Street"))
    next = export_file(cora)
    expect next.adverts() == ["add|A home||12 Elm Street|Ashby|250000"]
    expect ann.get(next.path).json_at("listings.1.problems")
      == `[{"kind":"reveals_address","column":"title"}]`
  })
}

test "deleting a listing doesn't stop a staged export" with scenarios {
  with_agency(with_limits(), (cora, ann) => {
    twelve = add(ann, hidden_home("12", "Elm Street"))
    _ = add(ann, Listing {
      ..shown_home("14", "Elm Street"),
      description: [optional("By 12 Elm St.")],
    })

    change(ann, twelve, to_sold)
    path = stage(cora)
    expect cora.delete("/listings/{twelve}").status() == 204

    file = download(cora, path)
    expect file.actions() == "add" and not file.text.contains("12 Elm")
  })
}

test "an address that's shown when its listing is deleted may be given" with scenarios {
  with_agency(without_limits(), (cora, ann) => {
    twelve = add(ann, each(shown_home("12", "Elm Street"), hidden_home("12", "Elm Street")))
    change(ann, twelve, `{"address":{"is_hidden":false}}`)
    sell_and_delete(cora, twelve)

    description: List<Sentence> = [optional("Next to 12 Elm Street.")]
    _ = add(ann, Listing { ..shown_home("14", "Elm Street"), description })
    expect export_file(cora).adverts()
      == ["add|A home|Next to 12 Elm Street.|14 Elm Street|Ashby|250000"]
  })
}

fn hidden_in_camden() -> Listing {
  in_locality(hidden_home("12", "Elm Street, Camden, London"), "NW1")
}

test "a district that's typed in a hidden street doesn't withdraw the listings in it"
    with scenarios {
  with_agency(without_limits(), (cora, ann) => {
    _ = add(ann, Listing {
      ..in_locality(shown_home("7", "Oak Road"), "Camden, London"),
      title: "Flat in Camden, London",
    })

    _ = add(ann, in_locality(hidden_home("9", "Oak Road"), "Camden, London"))
    expect respond_to_all(cora, export_file(cora), "accepted").int_at("delivered") == 2

    _ = add(ann, hidden_in_camden())
    expect export_file(cora).adverts() == ["add|A home|||NW1|250000"]
  })
}

test "a listing may name its district, but not a hidden house in it" with scenarios {
  with_agency(without_limits(), (cora, ann) => {
    description: List<Sentence> = [
      optional("In Camden, London."),
      optional("Near 12 Elm Street, Camden, London."),
    ]
    seven = add(ann, Listing {
      ..in_locality(shown_home("7", "Oak Road"), "Camden, London"),
      description,
    })

    _ = add(ann, hidden_in_camden())
    inspected = ann.get(stage(cora))
    expect inspected.text_at("listings.0.fields.description") == "In Camden, London."
    expect inspected.json_at("listings.0.dropped")
      == `[{"text":"Near 12 Elm Street, Camden, London.","reason":"reveals_address"}]`

    change(ann, seven, `{"address":{"locality":"12 Elm Street, Camden"}}`)
    expect ann.get(stage(cora)).json_at("listings.0.problems")
      == `[{"kind":"reveals_address","column":"locality"}]`
  })
}

test "a rejected row is parked until its cells change" with scenarios {
  with_agency(parks_rejected, (cora, _) => {
    (a, b) = (add_cottage(cora), add_cottage(cora))
    _ = respond(cora, export_file(cora), ["{a},accepted,", "{b},rejected,No photo"])
    second = stage(cora)
    expect standings(cora, second) == ["delivered", "parked"]
    expect download(cora, second).rows.is_empty()
    kill()
    start([])
    expect standings(cora, second) == ["delivered", "parked"]
    shown = cora.get(second)
    expect shown.json_at("listings.1.fields") == `{"Title":"Stone cottage","Price":"250000"}`
    expect shown.text_at("listings.1.rejection.message") == "No photo"
    expect export_file(cora).rows.is_empty()

    change(cora, b, `{"bedrooms":3}`)
    expect export_file(cora).rows.is_empty()
    change(cora, b, `{"price":1}`)
    for _ in 0..2 {
      file = export_file(cora)
      expect file.orders() == ["add {b}"] and standings(cora, file.path) == ["delivered", "add"]
    }
  })
}

test "a portal resends rejected rows unless it's described otherwise" with scenarios {
  with_agency(parks_rejected, (cora, _) => {
    expect describe(cora, each(title_and_price(), resends_all)) == 200
    expect cora.get("/portals/homefind").json_at("resends_rejected") == "true"
    (a, b) = (add_cottage(cora), add_cottage(cora))
    _ = respond(cora, export_file(cora), ["{a},accepted,", "{b},rejected,No photo"])
    second = stage(cora)
    expect standings(cora, second) == ["delivered", "add"]
    expect download(cora, second).orders() == ["add {b}"]
    expect standings(cora, second) == ["delivered", "add"]
  })
}

test "silence, not_found and already_listed park nothing" with scenarios {
  with_agency(parks_rejected, (cora, _) => {
    (a, b, c) = (add_cottage(cora), add_cottage(cora), add_cottage(cora))
    _ = respond(cora, export_file(cora), ["{a},already_listed,", "{b},rejected,"])
    second = export_file(cora)
    expect second.orders() == ["change {a}", "add {c}"]
    _ = respond(cora, second, ["{a},not_found,"])
    expect export_file(cora).orders() == ["add {a}", "add {c}"]
  })
}

test "a late rejection of something older parks nothing" with scenarios {
  with_agency(parks_rejected, (cora, _) => {
    a = add_cottage(cora)
    first = export_file(cora)
    change(cora, a, `{"price":1}`)
    expect export_file(cora).orders() == ["add {a}"]
    _ = respond_to_all(cora, first, "rejected")
    third = export_file(cora)
    expect third.orders() == ["add {a}"] and standings(cora, third.path) == ["add"]
  })
}

test "an export goes by its setting at staging, and by the responses before its first download"
    with scenarios {
  with_agency(parks_rejected, (cora, _) => {
    a = add_cottage(cora)
    first = export_file(cora)
    second = stage(cora)
    _ = respond_to_all(cora, first, "rejected")
    expect describe(cora, resends_all) == 200
    expect download(cora, second).rows.is_empty()

    third = stage(cora)
    expect describe(cora, parks_rejected) == 200
    expect download(cora, third).orders() == ["add {a}"]
    expect export_file(cora).rows.is_empty()
  })
}

test "an unknown word parks a row, and only an answer to a file that had it delivers it"
    with scenarios {
  with_agency(parks_rejected, (cora, _) => {
    words = title_and_price(
      `,"resends_rejected":false,"response":{"results":{"OK":"accepted","DONE":"rest_accepted"}}`
    )
    expect describe(cora, words) == 200
    a = add_cottage(cora)
    first = export_file(cora)
    _ = respond(cora, first, ["{a},E77,"])
    b = add_cottage(cora)
    second = export_file(cora)
    expect second.orders() == ["add {b}"]
    expect counts(respond(cora, second, [",DONE,"])) == (1, 0, 0)
    stray = respond_to_all(cora, File { ..second, rows: [[second.id(), a]] }, "OK")
    expect stray.text_at("error") == "not_in_export"
    expect standings(cora, second.path) == ["parked", "add delivered"]

    expect describe(cora, words.replace(`"OK"`, `"E77":"accepted","OK"`)) == 200
    expect counts(respond(cora, first, ["{a},E77,"])) == (1, 0, 0)
    expect standings(cora, second.path) == ["delivered", "add delivered"]
    third = export_file(cora)
    expect third.rows.is_empty() and standings(cora, third.path) == ["delivered", "delivered"]
  })
}

test "inspection says what a downloaded file parked, whatever is answered later" with scenarios {
  with_agency(parks_rejected, (cora, _) => {
    (a, b, c) = (add_cottage(cora), add_cottage(cora), add_cottage(cora))
    (first, second) = (export_file(cora), export_file(cora))
    _ = respond(cora, first, ["{a},rejected,", "{b},accepted,"])
    third = export_file(cora)
    expect standings(cora, third.path) == ["parked", "delivered", "add"]

    // The next export would now send A, and park B and C.
    _ = respond(cora, second, ["{a},already_listed,", "{b},not_found,"])
    _ = respond(cora, second, ["{b},rejected,", "{c},rejected,"])
    expect standings(cora, third.path) == ["parked", "", "add"]
    expect download(cora, third.path) == third
    expect standings(cora, export_file(cora).path) == ["change", "parked", "parked"]
  })
}

test "each portal parks only its own rejections, and its setting is true or false" with scenarios {
  with_agency(parks_rejected, (cora, _) => {
    expect describe(cora, parks_rejected, "nestly") == 201
    a = add_cottage(cora)
    _ = respond_to_all(cora, export_file(cora), "rejected")
    _ = export_file(cora, "nestly")
    for portal in ["homefind", "nestly"] {
      for bad in [`"no"`, `"false"`, "0", "null"] {
        expect describe(cora, title_and_price(`,"resends_rejected":` + bad), portal) == 400
      }

      expect cora.get("/portals/{portal}").json_at("resends_rejected") == "false"
    }

    expect export_file(cora).rows.is_empty()
    expect export_file(cora, "nestly").orders() == ["add {a}"]
  })
}

test "a rejected withdrawal is never parked" with scenarios {
  with_agency(parks_rejected, (cora, _) => {
    a = add_cottage(cora)
    _ = respond_to_all(cora, export_file(cora), "accepted")
    change(cora, a, each(to_sold, to_off_market, to_uncategorized))
    for result in ["rejected", "rejected", "accepted"] {
      expect cora.delete("/listings/{a}").status() == 409
      file = export_file(cora)
      expect file.orders() == ["withdraw {a}"] and standings(cora, file.path) == ["withdraw"]
      _ = respond_to_all(cora, file, result)
    }

    expect export_file(cora).rows.is_empty()
  })
}

test "a row that takes an advert or an address down isn't parked" with scenarios {
  with_agency(with_codes(resends_rejected: false), (cora, _) => {
    a = add(cora, shown_home("12", "Elm Street"))
    description: List<Sentence> = [optional("Next door to 12 Elm Street.")]
    b = add(cora, Listing { ..shown_home("1", "Oak Road"), description })
    c = add(cora, shown_home("2", "Oak Road"))
    d = add(cora, shown_home("3", "Oak Road"))
    e = add(cora, shown_home("4", "Oak Road"))
    expect counts(respond_to_all(cora, export_file(cora), "OK")) == (5, 0, 0)

    for (reference, patch) in [
      (a, to_hidden),
      (c, to_off_market),
      (d, to_uncategorized),
      (e, `{"price":1}`),
    ] {
      change(cora, reference, patch)
    }

    f = add(cora, hidden_home("9", "Yew Lane"))
    urgent: List<Text> = ["change {a}", "change {b}", "withdraw {c}", "withdraw {d}"]
    second = export_file(cora)
    expect second.orders() == urgent + ["change {e}", "add {f}"]
    _ = respond_to_all(cora, second, "E1")

    expected: List<Text> = ["change", "change", "withdraw", "withdraw", "parked", "parked"]
    for _ in 0..2 {
      path = stage(cora)
      expect standings(cora, path) == expected
      file = download(cora, path)
      expect file.orders() == urgent and standings(cora, path) == expected
      _ = respond_to_all(cora, file, "E1")
    }
  })
}

test "a price that has a hidden house's and street's digits withdraws nothing" with scenarios {
  with_agency(with_codes(), (cora, _) => {
    a = add(cora, Listing { ..hidden_home("5", "E 75 St"), price: 600_000 })
    expect counts(respond(cora, export_file(cora), ["{a},OK,"])) == (1, 0, 0)
    change(cora, a, `{"price":575000,"description":[{"text":"Now 575000."}]}`)
    expect export_file(cora).adverts() == ["change|A home|Now 575000.|||575000"]

    change(cora, a, `{"description":[{"text":"View 5 E 75 St today."}]}`)
    expect export_file(cora).actions() == "withdraw"
  })
}

test "a postcode that has a hidden house's and street's digits is exported" with scenarios {
  with_agency(with_codes(), (cora, _) => {
    var listing = hidden_home("100", "W 23 St")
    listing.address.postcode = "10023"
    _ = add(cora, listing)
    expect export_file(cora).adverts() == ["add|A home|||10023|250000"]
  })
}

test "a rejection and a download can come at the same time" with scenarios {
  with_agency(parks_rejected, (cora, _) => {
    _ = add_cottage(cora)
    first = export_file(cora)
    path = stage(cora)
    _ = simulate(only: [], () => tasks.map_index(3, task => match task {
      0 => expect respond_to_all(cora, first, "rejected").status() == 200
      else => _ = download(cora, path)
    }))

    // Whichever is saved first decides, and inspection agrees with the file.
    is_left_out = download(cora, path).rows.is_empty()
    expect standings(cora, path) == [if is_left_out { "parked" } else { "add" }]
    expect export_file(cora).rows.is_empty()
  })
}

test "a refusal and a closing row can come at the same time" with scenarios {
  with_agency(in_casa_format, (cora, _) => {
    (a, _) = (add_cottage(cora), add_cottage(cora))
    file = casa_export(cora)
    receipts = simulate(only: [], () => tasks.map_index(2, task => {
      counts(respond(cora, file, [if task == 0 { "{a};E1;" } else { Text(closing_row) }]))
    }))

    // The refusal stands in either order. The closing row only counts A if it's saved first.
    expect receipts is [(0, 1, 0), (1 | 2, 0, 0)] and casa_export(cora).orders() == ["NEW {a}"]
  })
}

test "a late response, a sale and a new export can come at the same time" with scenarios {
  with_agency(with_limits(), (cora, ann) => {
    reference = add_cottage(ann)
    addition = export_file(cora)
    _ = simulate(only: [], () => tasks.map_index(3, task => match task {
      0 => expect respond_to_all(cora, addition, "accepted").status() == 200
      1 => change(ann, reference, to_sold)
      else => expect cora.post("{stage(cora)}/download", "").status() is 200 | 409
    }))

    expect export_file(cora).actions() == "withdraw"
  })
}

// This runs many times, with a crash, a power loss or a disk fault at each point in `simulate`.
test "whatever fails, a file that was handed out is remembered" with scenarios {
  with_agency(with_limits(), (cora, ann) => {
    reference = add_cottage(ann)
    path = stage(cora)
    reply = simulate(() => cora.post("{path}/download", ""))

    change(ann, reference, to_sold)
    if reply.end is :status(200) { expect export_file(cora).actions() == "withdraw" }
  })
}

test "whatever fails, a response is saved whole or not at all" with scenarios {
  with_agency(with_limits(), (cora, ann) => {
    for _ in 0..2 { _ = add_cottage(ann) }
    file = export_file(cora)
    reply = simulate(() => respond_to_all(cora, file, "accepted"))

    left = export_file(cora).actions()
    expect left == "" or (left == "add add" and reply.end is not :status(200))
    expect respond_to_all(cora, file, "accepted").int_at("delivered") == 2
    expect export_file(cora).actions() == ""
  })
}

test "no reply to Bo depends on what's in Ann's listing" with scenarios {
  set_time_limit(5m)
  secret = each(
    `{"address":{"house":"3","street":"Quay Side","is_hidden":true}}`,
    `{"title":"On Elm Street","address":{"is_hidden":true}}`,  // It's held.
    to_sold,
  )

  two_worlds.run(with_server, worlds => {
    cora = log_in("cora")
    expect describe(cora, with_limits()) == 201
    (ann, bo) = (new_agent(cora, "ann"), new_agent(cora, "bo"))
    (path, _) = ("/listings/{add_cottage(ann)}", add_cottage(bo))
    _ = respond_to_all(cora, export_file(cora), "accepted")
    _ = worlds.secretly_either(
      owner: ann,
      outsiders: [bo, anonymous()],
      () => ann.patch(path, secret),
      () => ann.patch(path, `{"price":1}`),
    )

    staged = stage(cora)
    worlds.also_get([path, staged, "{staged}?limit=1", "/listings?limit=1"])
  })
}

// To the next two tests, each agent is a customer whose data is kept from the others.
fn set_up_agent(name: Str) -> Customer {
  cora = log_in("cora")
  id = add_agent(cora, name)
  (agent, spare) = (log_in(name), log_in(name))
  reference = add(agent, Listing { ..cottage(), title: "Cottage of {name}" })
  expect describe(cora, with_limits()) is 200 | 201
  _ = respond_to_all(cora, export_file(cora), "accepted")
  _ = assign(cora, reference, id)

  Customer {
    people: [agent],
    staff: [cora],
    staff_only: [
      "/agents/*",
      "PUT /portals/:portal",
      "POST /portals/:portal/*",
      "PUT /listings/:reference/agent",
      "DELETE /listings/:reference",
    ],
    leavers: [(spare, spare.new_request("POST", "/logout", ""))],
  }
}

test "each route keeps agents apart" with scenarios {
  set_time_limit(5m)

  // An export is the whole agency's, and this list says nothing about its listings.
  access_test.run(with_server, set_up_agent, [:shared_reply("GET /portals/:portal/exports")])
}

test "no sequence of requests breaks a rule" (seed: request_search.Seed) with scenarios {
  set_time_limit(5m)
  request_search.run(with_server, seed, set_up_agent)
}
