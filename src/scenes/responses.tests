// What a portal's response delivers, and which uploads are refused.
import server/scenarios { Reply, TestClient }
import ./agency {
  add_cottage, casa_export, change, counts, describe, download, export_file, File, respond,
  respond_to_all, stage, standings, to_sold, with_agency,
}
import ./portals { in_casa_format, title_and_price, with_limits }

test "the next export has only the rows that weren't accepted" with scenarios {
  with_agency(with_limits(), (cora, ann) => {
    (accepted, rejected, unanswered) = (add_cottage(ann), add_cottage(ann), add_cottage(ann))
    file = export_file(cora)
    id = file.rows[0][0]
    body = "export,reference,result\n{id},{accepted},accepted\n{id},{rejected},rejected\n"
    expect ann.post("{file.path}/response", body, :text).status() == 403
    expect cora.post("{file.path}/response", body, :text).body
      == `{"delivered":1,"undelivered":1,"outdated":0,"unknown_results":[]}`
    expect export_file(cora).rows.map(row => row[1]) == [rejected, unanswered]
  })
}

test "a late response doesn't deliver a newer change, even if it's sent to the newer export"
    with scenarios {
  with_agency(with_limits(), (cora, ann) => {
    reference = add_cottage(ann)
    older = export_file(cora)
    change(ann, reference, `{"price":1}`)
    newer = export_file(cora)

    expect respond_to_all(cora, File { ..older, path: newer.path }, "accepted").text_at("error")
      == "wrong_export"
    expect respond_to_all(cora, older, "accepted").int_at("outdated") == 1
    expect export_file(cora).rows.map(row => "{row[2]} {row[7]}") == ["change 1"]
  })
}

test "a response that comes between staging and the download counts" with scenarios {
  with_agency(with_limits(), (cora, ann) => {
    _ = add_cottage(ann)
    first = export_file(cora)
    path = stage(cora)
    expect respond_to_all(cora, File { ..first, path }, "accepted").text_at("error")
      == "not_downloaded"
    _ = respond_to_all(cora, first, "accepted")
    expect download(cora, path).actions() == ""
  })
}

test "a response with a row that wasn't in the file changes nothing" with scenarios {
  with_agency(with_limits(), (cora, ann) => {
    sent = add_cottage(ann)
    file = export_file(cora)
    refused = respond(cora, file, ["{sent},accepted,", "{add_cottage(ann)},accepted,"])
    expect refused.text_at("error") == "not_in_export" and refused.contains("line 3")
    expect export_file(cora).actions() == "add add"
  })
}

test "only the newest 100 exports can be answered" with scenarios {
  with_agency(title_and_price(), (cora, ann) => {
    a = add_cottage(ann)
    files = List.filled_by(101, _ => export_file(cora))
    expect files.all(file => file.orders() == ["add {a}"])
    expect respond_to_all(cora, files[0], "accepted").status() == 404
    expect respond_to_all(cora, files[1], "accepted").int_at("delivered") == 1
    expect export_file(cora).rows.is_empty()
  })
}

// Uploads a response that accepts the listing, with a message that's given as bytes.
fn accept_with(cora: TestClient, file: File, reference: Str, message: [u8]) -> Reply {
  body = concat(["export,reference,result,message\n{file.id()},{reference},accepted,", message])
  cora.call_with_bytes("POST", "{file.path}/response", body)
}

test "a response has to be in UTF-8" with scenarios {
  with_agency(title_and_price(), (cora, ann) => {
    a = add_cottage(ann)
    file = export_file(cora)
    in_latin_1 = accept_with(cora, file, a, ['R', 'e', 0xe7, 'u'])
    expect in_latin_1.status() == 400 and in_latin_1.text_at("error") == "bad_response"
    expect standings(cora, file.path) == ["add"]
    expect accept_with(cora, file, a, "Reçu").int_at("delivered") == 1
  })
}

test "a listing may have several rows in our format too, but each needs its export's id"
    with scenarios {
  with_agency(with_limits(), (cora, ann) => {
    reference = add_cottage(ann)
    file = export_file(cora)
    (path, accepted) = ("{file.path}/response", file.response(["{reference},accepted,"]))
    stray = cora.post(path, "{accepted}other,{reference},accepted,", :text)
    expect stray.text_at("error") == "wrong_export" and stray.contains("line 3")

    receipt = cora.post(path, "{accepted}{file.id()},{reference},already_listed,", :text)
    expect counts(receipt) == (0, 1, 0) and export_file(cora).actions() == "change"
  })
}

test "a listing's rows count as one answer, and a mended description reads them afresh"
    with scenarios {
  with_agency(in_casa_format, (cora, _) => {
    (a, b, c) = (add_cottage(cora), add_cottage(cora), add_cottage(cora))
    first = casa_export(cora)
    var rows: List<Text> = [
      "{a};WARN;Short text",
      "{a};OK;",
      "{b};OK;Received",
      "{b};E1;No photo",
      "{b};E1;No rating",
      "{c};OK;",
      "{c};E77;Bad postcode",
    ]

    (is_reversed, message) = each((false, "No photo; No rating"), (true, "No rating; No photo"))
    if is_reversed { rows.reverse() }
    receipt = respond(cora, first, rows)
    expect counts(receipt) == (1, 2, 0) and receipt.json_at("unknown_results") == `["E77"]`
    expect cora.get(first.path).text_at("listings.1.rejection.message") == message
    expect casa_export(cora).orders() == ["NEW {b}", "NEW {c}"]

    mended = in_casa_format.replace(`"WARN"`, `"E77":"accepted","WARN"`)
    expect describe(cora, mended) == 200
    again = respond(cora, first, rows)
    expect counts(again) == (2, 1, 0) and again.json_at("unknown_results") == "[]"
    expect casa_export(cora).orders() == ["NEW {b}"]
  })
}

test "a withdrawal that any row rejects is sent again" with scenarios {
  with_agency(in_casa_format, (cora, _) => {
    (a, b, c) = (add_cottage(cora), add_cottage(cora), add_cottage(cora))
    _ = respond(cora, casa_export(cora), ["{a};OK;", "{b};OK;", "{c};OK;"])
    change(cora, a, `{"price":1}`)
    for reference in [b, c] { change(cora, reference, to_sold) }

    rows: List<Text> = ["{a};OK;", "{a};E404;", "{b};E404;", "{b};E1;", "{c};OK;", "{c};E404;"]
    expect counts(respond(cora, casa_export(cora), rows)) == (1, 2, 0)
    expect casa_export(cora).orders() == ["NEW {a}", "DEL {b}"]
  })
}
