// A refusal undoes its own export's acknowledgment.
import server/scenarios { kill, start, TestClient }
import ./agency {
  add_cottage, change, counts, describe, export_file, File, respond, respond_to_all, standings,
  to_sold, with_agency,
}
import ./portals { title_and_price, with_codes }

// Adds a listing, has it accepted and sells it. Returns its reference, and the file that withdraws
// it.
fn sell_advertised(cora: TestClient) -> (Text, File) {
  reference = add_cottage(cora)
  _ = respond_to_all(cora, export_file(cora), "OK")
  change(cora, reference, to_sold)
  file = export_file(cora)
  expect file.orders() == ["withdraw {reference}"]
  (reference, file)
}

test "a refusal outranks a closing row that was uploaded first" with scenarios {
  with_agency(with_codes(), (cora, _) => {
    (b, second) = sell_advertised(cora)
    expect counts(respond(cora, second, [",DONE,"])) == (1, 0, 0)
    kill()
    start([])
    expect counts(respond(cora, second, ["{b},E1,Locked"])) == (0, 1, 0)
    expect cora.get(second.path).json_at("listings.0.rejection")
      == `{"number":2,"result":"rejected","message":"Locked"}`
    expect cora.delete("/listings/{b}").status() == 409
    expect counts(respond(cora, second, [",DONE,"])) == (0, 0, 0)

    third = export_file(cora)
    expect third.orders() == ["withdraw {b}"]
      and counts(respond(cora, third, ["{b},OK,"])) == (1, 0, 0)
    expect export_file(cora).rows.is_empty()
  })
}

test "mending a word that was described as accepted undoes what it delivered" with scenarios {
  with_agency(with_codes(), (cora, _) => {
    (b, second) = sell_advertised(cora)
    expect counts(respond(cora, second, ["{b},WARN,"])) == (1, 0, 0)
    expect describe(cora, with_codes(warn_means: :rejected)) == 200
    expect counts(respond(cora, second, ["{b},WARN,"])) == (0, 1, 0)
    expect export_file(cora).orders() == ["withdraw {b}"]
  })
}

test "a refusal leaves another export's acknowledgment standing" with scenarios {
  with_agency(with_codes(), (cora, _) => {
    (b, second) = sell_advertised(cora)
    third = export_file(cora)
    expect third.orders() == ["withdraw {b}"]
    (accepted, refused) = each((third, second), (second, third))
    for (file, row) in [(accepted, "{b},OK,"), (refused, ",DONE,"), (refused, "{b},E1,")] {
      expect counts(respond(cora, file, [row])) == (1, 0, 0)
    }

    expect export_file(cora).rows.is_empty()
  })
}

test "an advert that's refused after a closing row is due as if that had never come"
    with scenarios {
  resends_rejected = each(true, false)
  with_agency(with_codes(resends_rejected), (cora, _) => {
    (a, b, _) = (add_cottage(cora), add_cottage(cora), add_cottage(cora))
    first = export_file(cora)
    expect counts(respond(cora, first, [",DONE,"])) == (3, 0, 0)
    expect counts(respond(cora, first, ["{a},E1,", "{b},DUP,"])) == (0, 2, 0)

    second = export_file(cora)
    if resends_rejected {
      expect second.orders() == ["add {a}", "change {b}"]
    } else {
      expect second.orders() == ["change {b}"]
      expect standings(cora, second.path) == ["parked", "change", "delivered"]
    }
  })
}

test "a later acceptance outranks its export's rejection, but not its not_found" with scenarios {
  with_agency(title_and_price(), (cora, ann) => {
    _ = add_cottage(ann)
    file = export_file(cora)
    (refusal, delivered, left) = each(("rejected", 1, ""), ("not_found", 0, "add"))
    expect respond_to_all(cora, file, "accepted").int_at("delivered") == 1
    expect respond_to_all(cora, file, refusal).int_at("delivered") == 0
    expect respond_to_all(cora, file, "accepted").int_at("delivered") == delivered
    expect export_file(cora).actions() == left
  })
}

test "a refusal is outdated once its listing is deleted" with scenarios {
  with_agency(with_codes(), (cora, _) => {
    (b, second) = sell_advertised(cora)
    _ = respond(cora, second, [",DONE,"])
    expect cora.delete("/listings/{b}").status() == 204
    expect counts(respond(cora, second, ["{b},E1,"])) == (0, 0, 1)
      and export_file(cora).rows.is_empty()
  })
}
