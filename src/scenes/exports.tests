// Staging, listing and downloading exports, and which rows a file has.
import server/scenarios
import ./agency {
  add_cottage, change, describe, download, export_file, respond_to_all, stage, to_hidden, to_sold,
  with_agency,
}
import ./portals { title_and_price, with_limits }

test "staging again replaces an export that wasn't downloaded" with scenarios {
  with_agency(with_limits(), (cora, ann) => {
    _ = add_cottage(ann)
    expect ann.post("/portals/homefind/exports", "").status() == 403
    expect cora.post("/portals/nowhere/exports", "").status() == 404
    expect stage(cora).ends_with("/1") and stage(cora).ends_with("/2")

    listed = ann.get("/portals/homefind/exports")
    expect listed.int_at("exports.size") == 1 and listed.int_at("exports.0.number") == 2
  })
}

test "exports are listed in pages, newest first" with scenarios {
  with_agency(title_and_price(), (cora, _) => {
    for _ in 0..3 { _ = export_file(cora) }
    path = "/portals/homefind/exports"
    first = cora.get("{path}?limit=2")
    expect first.int_at("exports.size") == 2
    expect first.int_at("exports.0.number") == 3 and first.int_at("exports.1.number") == 2

    last = cora.get("{path}?limit=2&from={first.text_at("next")}")
    expect last.int_at("exports.size") == 1 and last.int_at("exports.0.number") == 1
    expect not last.contains(`"next"`)
    for (limit, status) in [(500, 200), (0, 400), (501, 400)] {
      expect cora.get("{path}?limit={limit}").status() == status
    }
  })
}

test "a file has the portal's headings and words, and is the same each time" with scenarios {
  with_agency(with_limits(), (cora, ann) => {
    reference = add_cottage(ann)
    change(ann, reference, `{"title":"\"Dunroamin\", Ashby"}`)
    path = stage(cora)
    id = cora.get("/portals/homefind/exports").text_at("exports.0.id")
    expect ann.post("{path}/download", "").status() == 403

    file = download(cora, path)
    expect file.text.lines() == [
      "export,reference,action,Type,Headline,Text,Street,Price",
      "{id},{reference},add,HOUSE,"
        + `"""Dunroamin"", Ashby",Two bedrooms. Roses climb over the porch. Freehold.,12 Elm Street,250000`,
    ]

    change(ann, reference, `{"price":1}`)  // This waits for the next export.
    expect download(cora, path) == file
  })
}

test "a file is an attachment, and has its headings even with no rows" with scenarios {
  with_agency(title_and_price(), (cora, _) => {
    (first, second) = (stage(cora), stage(cora))
    reply = cora.post("{second}/download", "")
    expect reply.header("content-disposition")
      == `attachment; filename="homefind-2.csv"; filename*=UTF-8''homefind-2.csv`
    expect reply.header("content-type") == "text/csv; charset=utf-8"
    expect reply.body == "export,reference,action,Title,Price\r\n"
    expect cora.post("{first}/download", "").status() == 404
  })
}

test "only the newest export can be downloaded" with scenarios {
  with_agency(with_limits(), (cora, ann) => {
    _ = add_cottage(ann)
    first = export_file(cora)
    expect export_file(cora).actions() == "add"
    expect cora.post("{first.path}/download", "").text_at("error") == "superseded"
  })
}

test "a change is exported only if it alters the portal's advert" with scenarios {
  with_agency(with_limits(), (cora, ann) => {
    reference = add_cottage(ann)
    _ = respond_to_all(cora, export_file(cora), "accepted")
    change(ann, reference, `{"bedrooms":3}`)
    expect export_file(cora).actions() == ""

    expect describe(cora, with_limits().replace("Headline", "Title")) == 200
    expect export_file(cora).actions() == "change"
  })
}

test "a sold property is withdrawn, with no details, only from a portal that may have it"
    with scenarios {
  with_agency(with_limits(), (cora, ann) => {
    expect describe(cora, with_limits(), "nestly") == 201
    reference = add_cottage(ann)
    _ = export_file(cora)
    _ = stage(cora, "nestly")
    change(ann, reference, to_sold)

    file = export_file(cora)
    expect file.rows.size == 1 and file.rows[0][1..].join(",") == "{reference},withdraw,,,,,"
    expect export_file(cora, "nestly").rows.is_empty()
  })
}

test "a sold property is withdrawn in every export until that portal acknowledges it"
    with scenarios {
  with_agency(with_limits(), (cora, ann) => {
    expect describe(cora, with_limits(), "nestly") == 201
    reference = add_cottage(ann)
    (addition, _) = (export_file(cora), export_file(cora, "nestly"))
    change(ann, reference, to_sold)

    _ = respond_to_all(cora, export_file(cora), "rejected")
    expect respond_to_all(cora, addition, "accepted").int_at("outdated") == 1
    withdrawal = export_file(cora)
    expect withdrawal.actions() == "withdraw" and export_file(cora).actions() == "withdraw"

    _ = respond_to_all(cora, withdrawal, each("accepted", "not_found"))
    expect export_file(cora).actions() == "" and export_file(cora, "nestly").actions() == "withdraw"
  })
}

test "an advert is withdrawn if its listing no longer fits" with scenarios {
  with_agency(with_limits(), (cora, ann) => {
    reference = add_cottage(ann)
    change(ann, reference, `{"title":"Gem on Elm Street"}`)
    expect export_file(cora).actions() == "add"
    change(ann, reference, to_hidden)
    expect export_file(cora).actions() == "withdraw"
  })
}

test "a sold listing that's available again is added under the same reference" with scenarios {
  with_agency(title_and_price(), (cora, ann) => {
    a = add_cottage(ann)
    _ = respond_to_all(cora, export_file(cora), "accepted")
    change(ann, a, to_sold)
    _ = respond_to_all(cora, export_file(cora), "accepted")

    change(ann, a, `{"status":"available"}`)
    third = export_file(cora)
    expect third.orders() == ["add {a}"]
    _ = respond_to_all(cora, third, "accepted")
    expect export_file(cora).rows.is_empty()
  })
}
