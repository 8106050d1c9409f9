// Which rejected rows are left out, for a portal that doesn't resend them.
import server/scenarios { kill, start }
import ../listing { Listing, Sentence }
import ../samples { hidden_home, optional, shown_home }
import ./agency {
  add, add_cottage, change, counts, describe, download, export_file, File, respond, respond_to_all,
  stage, standings, to_hidden, to_off_market, to_sold, to_uncategorized, with_agency,
}
import ./portals { parks_rejected, resends_all, title_and_price, with_codes }

test "a rejected row is parked until its cells change" with scenarios {
  with_agency(parks_rejected, (cora, _) => {
    (a, b) = (add_cottage(cora), add_cottage(cora))
    _ = respond(cora, export_file(cora), ["{a},accepted,", "{b},rejected,No photo"])
    second = stage(cora)
    expect standings(cora, second) == ["delivered", "parked"]
    expect download(cora, second).rows.is_empty()
    kill()
    start([])
    expect standings(cora, second) == ["delivered", "parked"]
    shown = cora.get(second)
    expect shown.json_at("listings.1.fields") == `{"Title":"Stone cottage","Price":"250000"}`
    expect shown.text_at("listings.1.rejection.message") == "No photo"
    expect export_file(cora).rows.is_empty()

    change(cora, b, `{"bedrooms":3}`)
    expect export_file(cora).rows.is_empty()
    change(cora, b, `{"price":1}`)
    for _ in 0..2 {
      file = export_file(cora)
      expect file.orders() == ["add {b}"] and standings(cora, file.path) == ["delivered", "add"]
    }
  })
}

test "a portal resends rejected rows unless it's described otherwise" with scenarios {
  with_agency(parks_rejected, (cora, _) => {
    expect describe(cora, each(title_and_price(), resends_all)) == 200
    expect cora.get("/portals/homefind").json_at("resends_rejected") == "true"
    (a, b) = (add_cottage(cora), add_cottage(cora))
    _ = respond(cora, export_file(cora), ["{a},accepted,", "{b},rejected,No photo"])
    second = stage(cora)
    expect standings(cora, second) == ["delivered", "add"]
    expect download(cora, second).orders() == ["add {b}"]
    expect standings(cora, second) == ["delivered", "add"]
  })
}

test "silence, not_found and already_listed park nothing" with scenarios {
  with_agency(parks_rejected, (cora, _) => {
    (a, b, c) = (add_cottage(cora), add_cottage(cora), add_cottage(cora))
    _ = respond(cora, export_file(cora), ["{a},already_listed,", "{b},rejected,"])
    second = export_file(cora)
    expect second.orders() == ["change {a}", "add {c}"]
    _ = respond(cora, second, ["{a},not_found,"])
    expect export_file(cora).orders() == ["add {a}", "add {c}"]
  })
}

test "a late rejection of something older parks nothing" with scenarios {
  with_agency(parks_rejected, (cora, _) => {
    a = add_cottage(cora)
    first = export_file(cora)
    change(cora, a, `{"price":1}`)
    expect export_file(cora).orders() == ["add {a}"]
    _ = respond_to_all(cora, first, "rejected")
    third = export_file(cora)
    expect third.orders() == ["add {a}"] and standings(cora, third.path) == ["add"]
  })
}

test "an export goes by its setting at staging, and by the responses before its first download"
    with scenarios {
  with_agency(parks_rejected, (cora, _) => {
    a = add_cottage(cora)
    first = export_file(cora)
    second = stage(cora)
    _ = respond_to_all(cora, first, "rejected")
    expect describe(cora, resends_all) == 200
    expect download(cora, second).rows.is_empty()

    third = stage(cora)
    expect describe(cora, parks_rejected) == 200
    expect download(cora, third).orders() == ["add {a}"]
    expect export_file(cora).rows.is_empty()
  })
}

test "an unknown word parks a row, and only an answer to a file that had it delivers it"
    with scenarios {
  with_agency(parks_rejected, (cora, _) => {
    words = title_and_price(
      `,"resends_rejected":false,"response":{"results":{"OK":"accepted","DONE":"rest_accepted"}}`
    )
    expect describe(cora, words) == 200
    a = add_cottage(cora)
    first = export_file(cora)
    _ = respond(cora, first, ["{a},E77,"])
    b = add_cottage(cora)
    second = export_file(cora)
    expect second.orders() == ["add {b}"]
    expect counts(respond(cora, second, [",DONE,"])) == (1, 0, 0)
    stray = respond_to_all(cora, File { ..second, rows: [[second.id(), a]] }, "OK")
    expect stray.text_at("error") == "not_in_export"
    expect standings(cora, second.path) == ["parked", "add delivered"]

    expect describe(cora, words.replace(`"OK"`, `"E77":"accepted","OK"`)) == 200
    expect counts(respond(cora, first, ["{a},E77,"])) == (1, 0, 0)
    expect standings(cora, second.path) == ["delivered", "add delivered"]
    third = export_file(cora)
    expect third.rows.is_empty() and standings(cora, third.path) == ["delivered", "delivered"]
  })
}

test "inspection says what a downloaded file parked, whatever is answered later" with scenarios {
  with_agency(parks_rejected, (cora, _) => {
    (a, b, c) = (add_cottage(cora), add_cottage(cora), add_cottage(cora))
    (first, second) = (export_file(cora), export_file(cora))
    _ = respond(cora, first, ["{a},rejected,", "{b},accepted,"])
    third = export_file(cora)
    expect standings(cora, third.path) == ["parked", "delivered", "add"]

    // The next export would now send A, and park B and C.
    _ = respond(cora, second, ["{a},already_listed,", "{b},not_found,"])
    _ = respond(cora, second, ["{b},rejected,", "{c},rejected,"])
    expect standings(cora, third.path) == ["parked", "", "add"]
    expect download(cora, third.path) == third
    expect standings(cora, export_file(cora).path) == ["change", "parked", "parked"]
  })
}

test "each portal parks only its own rejections, and its setting is true or false" with scenarios {
  with_agency(parks_rejected, (cora, _) => {
    expect describe(cora, parks_rejected, "nestly") == 201
    a = add_cottage(cora)
    _ = respond_to_all(cora, export_file(cora), "rejected")
    _ = export_file(cora, "nestly")
    for portal in ["homefind", "nestly"] {
      for bad in [`"no"`, `"false"`, "0", "null"] {
        expect describe(cora, title_and_price(`,"resends_rejected":` + bad), portal) == 400
      }

      expect cora.get("/portals/{portal}").json_at("resends_rejected") == "false"
    }

    expect export_file(cora).rows.is_empty()
    expect export_file(cora, "nestly").orders() == ["add {a}"]
  })
}

test "a rejected withdrawal is never parked" with scenarios {
  with_agency(parks_rejected, (cora, _) => {
    a = add_cottage(cora)
    _ = respond_to_all(cora, export_file(cora), "accepted")
    change(cora, a, each(to_sold, to_off_market, to_uncategorized))
    for result in ["rejected", "rejected", "accepted"] {
      expect cora.delete("/listings/{a}").status() == 409
      file = export_file(cora)
      expect file.orders() == ["withdraw {a}"] and standings(cora, file.path) == ["withdraw"]
      _ = respond_to_all(cora, file, result)
    }

    expect export_file(cora).rows.is_empty()
  })
}

test "a row that takes an advert or an address down isn't parked" with scenarios {
  with_agency(with_codes(resends_rejected: false), (cora, _) => {
    a = add(cora, shown_home("12", "Elm Street"))
    description: List<Sentence> = [optional("Next door to 12 Elm Street.")]
    b = add(cora, Listing { ..shown_home("1", "Oak Road"), description })
    c = add(cora, shown_home("2", "Oak Road"))
    d = add(cora, shown_home("3", "Oak Road"))
    e = add(cora, shown_home("4", "Oak Road"))
    expect counts(respond_to_all(cora, export_file(cora), "OK")) == (5, 0, 0)

    for (reference, patch) in [
      (a, to_hidden),
      (c, to_off_market),
      (d, to_uncategorized),
      (e, `{"price":1}`),
    ] {
      change(cora, reference, patch)
    }

    f = add(cora, hidden_home("9", "Yew Lane"))
    urgent: List<Text> = ["change {a}", "change {b}", "withdraw {c}", "withdraw {d}"]
    second = export_file(cora)
    expect second.orders() == urgent + ["change {e}", "add {f}"]
    _ = respond_to_all(cora, second, "E1")

    expected: List<Text> = ["change", "change", "withdraw", "withdraw", "parked", "parked"]
    for _ in 0..2 {
      path = stage(cora)
      expect standings(cora, path) == expected
      file = download(cora, path)
      expect file.orders() == urgent and standings(cora, path) == expected
      _ = respond_to_all(cora, file, "E1")
    }
  })
}
