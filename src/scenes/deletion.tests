// Deleting a listing, and what becomes of its hidden address.
import server/scenarios { kill, start, TestClient }
import ../listing { Listing, Sentence }
import ../samples { hidden_home, optional, shown_home }
import ./agency {
  add, add_cottage, change, download, export_file, respond_to_all, stage, to_sold, with_agency,
}
import ./portals { with_limits, without_limits }

test "a listing can be deleted once it's withdrawn, and late responses are still taken"
    with scenarios {
  with_agency(with_limits(), (cora, ann) => {
    reference = add_cottage(ann)
    (path, addition) = ("/listings/{reference}", export_file(cora))
    expect cora.delete(path).text_at("error") == "available"
    change(ann, reference, to_sold)
    withdrawal = export_file(cora)
    expect cora.delete(path).text_at("error") == "not_withdrawn"

    _ = respond_to_all(cora, withdrawal, "accepted")
    expect ann.delete(path).status() == 403 and cora.delete(path).status() == 204
    expect ann.get(path).status() == 404 and ann.get(withdrawal.path).int_at("listings.size") == 0
    expect respond_to_all(cora, addition, "accepted").int_at("outdated") == 1
    expect download(cora, withdrawal.path).actions() == "" and export_file(cora).actions() == ""
  })
}

test "deleting a listing doesn't stop a staged export" with scenarios {
  with_agency(with_limits(), (cora, ann) => {
    twelve = add(ann, hidden_home("12", "Elm Street"))
    _ = add(ann, Listing {
      ..shown_home("14", "Elm Street"),
      description: [optional("By 12 Elm St.")],
    })

    change(ann, twelve, to_sold)
    path = stage(cora)
    expect cora.delete("/listings/{twelve}").status() == 204

    file = download(cora, path)
    expect file.actions() == "add" and not file.text.contains("12 Elm")
  })
}

fn sell_and_delete(cora: TestClient, reference: Str) {
  change(cora, reference, to_sold)
  expect respond_to_all(cora, export_file(cora), "accepted").status() == 200
  expect cora.delete("/listings/{reference}").status() == 204
}

const dropped_neighbor = `[{"text":"Next to 12 Elm Street.","reason":"reveals_address"}]`

test "a hidden address is still screened once its listing is deleted" with scenarios {
  with_agency(without_limits(), (cora, ann) => {
    twelve = add(ann, hidden_home("12", "Elm Street"))
    description: List<Sentence> = [
      Sentence { text: "Two bedrooms." },
      optional("Next to 12 Elm Street."),
    ]
    _ = add(ann, Listing { ..shown_home("14", "Elm Street"), description })
    _ = respond_to_all(cora, export_file(cora), "accepted")
    sell_and_delete(cora, twelve)
    kill()
    start([])

    file = export_file(cora)
    expect file.rows.is_empty()
    expect ann.get(file.path).json_at("listings.0.dropped") == dropped_neighbor
    expect cora.get("/listings").int_at("listings.size") == 1

    _ = add(ann, Listing { ..shown_home("16", "Elm Street"), title: "We sold 12 Elm St" })
    _ = add(ann, shown_home("12", "Elm Street"))
    next = export_file(cora)
    expect next.adverts() == ["add|A home||12 Elm Street|Ashby|250000"]
    expect ann.get(next.path).json_at("listings.1.problems")
      == `[{"kind":"reveals_address","column":"title"}]`
  })
}

test "an address that's shown when its listing is deleted may be given" with scenarios {
  with_agency(without_limits(), (cora, ann) => {
    twelve = add(ann, each(shown_home("12", "Elm Street"), hidden_home("12", "Elm Street")))
    change(ann, twelve, `{"address":{"is_hidden":false}}`)
    sell_and_delete(cora, twelve)

    description: List<Sentence> = [optional("Next to 12 Elm Street.")]
    _ = add(ann, Listing { ..shown_home("14", "Elm Street"), description })
    expect export_file(cora).adverts()
      == ["add|A home|Next to 12 Elm Street.|14 Elm Street|Ashby|250000"]
  })
}
