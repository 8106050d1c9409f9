// What a hidden address keeps out of a file, and what it lets through.
import json
import server/scenarios
import ../listing { Listing, Sentence }
import ../samples { cottage, hidden_home, in_locality, optional, shown_home }
import ./agency {
  add, add_cottage, change, counts, export_file, respond, respond_to_all, stage, with_agency,
}
import ./portals { with_codes, with_limits, without_limits }

test "a neighbor's advert loses the sentence that gives a hidden address" with scenarios {
  with_agency(with_limits(), (cora, ann) => {
    neighbor = add_cottage(ann)
    change(ann, neighbor, `{"address":{"house":"14"}}`)
    change(ann, neighbor, `{"description":[{"text":"Next to 12 Elm St.","is_optional":true}]}`)
    path = stage(cora)

    _ = ann.post(
      "/listings",
      json.encode(cottage()).replace(`"is_hidden":false`, `"is_hidden":true`),
    )
    expect cora.post("{path}/download", "").text_at("error") == "stale"
    file = export_file(cora)
    expect file.actions() == "add add" and file.text.contains("14 Elm Street")
    expect not file.text.contains("12 Elm")
  })
}

fn hidden_in_camden() -> Listing {
  in_locality(hidden_home("12", "Elm Street, Camden, London"), "NW1")
}

test "a district that's typed in a hidden street doesn't withdraw the listings in it"
    with scenarios {
  with_agency(without_limits(), (cora, ann) => {
    _ = add(ann, Listing {
      ..in_locality(shown_home("7", "Oak Road"), "Camden, London"),
      title: "Flat in Camden, London",
    })

    _ = add(ann, in_locality(hidden_home("9", "Oak Road"), "Camden, London"))
    expect respond_to_all(cora, export_file(cora), "accepted").int_at("delivered") == 2

    _ = add(ann, hidden_in_camden())
    expect export_file(cora).adverts() == ["add|A home|||NW1|250000"]
  })
}

test "a listing may name its district, but not a hidden house in it" with scenarios {
  with_agency(without_limits(), (cora, ann) => {
    description: List<Sentence> = [
      optional("In Camden, London."),
      optional("Near 12 Elm Street, Camden, London."),
    ]
    seven = add(ann, Listing {
      ..in_locality(shown_home("7", "Oak Road"), "Camden, London"),
      description,
    })

    _ = add(ann, hidden_in_camden())
    inspected = ann.get(stage(cora))
    expect inspected.text_at("listings.0.fields.description") == "In Camden, London."
    expect inspected.json_at("listings.0.dropped")
      == `[{"text":"Near 12 Elm Street, Camden, London.","reason":"reveals_address"}]`

    change(ann, seven, `{"address":{"locality":"12 Elm Street, Camden"}}`)
    expect ann.get(stage(cora)).json_at("listings.0.problems")
      == `[{"kind":"reveals_address","column":"locality"}]`
  })
}

test "a price that has a hidden house's and street's digits withdraws nothing" with scenarios {
  with_agency(with_codes(), (cora, _) => {
    a = add(cora, Listing { ..hidden_home("5", "E 75 St"), price: 600_000 })
    expect counts(respond(cora, export_file(cora), ["{a},OK,"])) == (1, 0, 0)
    change(cora, a, `{"price":575000,"description":[{"text":"Now 575000."}]}`)
    expect export_file(cora).adverts() == ["change|A home|Now 575000.|||575000"]

    change(cora, a, `{"description":[{"text":"View 5 E 75 St today."}]}`)
    expect export_file(cora).actions() == "withdraw"
  })
}

test "a postcode that has a hidden house's and street's digits is exported" with scenarios {
  with_agency(with_codes(), (cora, _) => {
    var listing = hidden_home("100", "W 23 St")
    listing.address.postcode = "10023"
    _ = add(cora, listing)
    expect export_file(cora).adverts() == ["add|A home|||10023|250000"]
  })
}

test "one agent's repetitive listings don't stop an export" with scenarios {
  with_agency(with_limits(), (cora, ann) => {
    var listing = cottage()
    listing.address.house = "1 ".repeat(150)
    listing.address.is_hidden = true
    for count in 1..=150 {
      listing.address.street = "1 ".repeat(count)
      expect ann.post("/listings", json.encode(listing)).status() == 201
    }

    change(ann, add_cottage(ann), `{"description":[{"text":"` + "1 ".repeat(4_000) + `"}]}`)
    expect cora.post("/portals/homefind/exports", "").status() == 201
  })
}
