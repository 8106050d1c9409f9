// Which changes stop an export from being downloaded.
import server/scenarios
import ../listing { Listing }
import ../samples { cottage, shown_home }
import ./agency {
  add, add_agent, add_cottage, assign, change, describe, download, export_file, respond_to_all,
  stage, to_hidden, to_off_market, to_sold, with_agency,
}
import ./portals { parks_rejected, resends_all, title_and_price, with_limits, without_limits }

test "an export can't be downloaded after a sale, or after an address is hidden" with scenarios {
  with_agency(with_limits(), (cora, ann) => {
    reference = add_cottage(ann)
    downloader = cora.with_header("idempotency-key", "k")
    path = stage(cora)
    if each(false, true) {
      expect downloader.post("{path}/download", "").contains("Elm")
    }

    change(ann, reference, each(to_sold, to_hidden, `{"status":"off_market"}`))
    expect downloader.post("{path}/download", "").text_at("error") == "stale"
    expect not export_file(cora).text.contains("Elm")
  })
}

test "rewording a listing whose address is hidden stops even a downloaded export" with scenarios {
  with_agency(with_limits(), (cora, ann) => {
    reference = add_cottage(ann)
    change(ann, reference, to_hidden)
    path = export_file(cora).path
    change(ann, reference, `{"price":1}`)
    expect download(cora, path).actions() == "add"

    change(ann, reference, each(`{"title":"Cottage"}`, `{"description":[]}`))
    expect cora.post("{path}/download", "").text_at("error") == "stale"
  })
}

test "selling an off-market listing stops a downloaded file only if some portal has parked it"
    with scenarios {
  is_parked = each(true, false)
  with_agency(if is_parked { parks_rejected } else { resends_all }, (cora, ann) => {
    expect describe(cora, title_and_price(), "nestly") == 201
    a = add_cottage(ann)
    _ = respond_to_all(cora, export_file(cora, "nestly"), "accepted")
    _ = respond_to_all(cora, export_file(cora), "rejected")
    expect export_file(cora).rows.is_empty() == is_parked

    change(ann, a, to_off_market)
    withdrawal = export_file(cora, "nestly")
    expect withdrawal.orders() == ["withdraw {a}"]
    change(ann, a, to_sold)
    if is_parked {
      refused = cora.post("{withdrawal.path}/download", "")
      expect refused.status() == 409 and refused.text_at("error") == "stale"
    } else {
      expect download(cora, withdrawal.path) == withdrawal
    }
  })
}

test "a correction stops each export that hasn't been downloaded, and no other" with scenarios {
  with_agency(without_limits(), (cora, ann) => {
    expect describe(cora, without_limits(), "nestly") == 201
    reference = add(ann, Listing { ..shown_home("12", "Elm Street"), price: 25_000 })
    paths = [stage(cora), stage(cora, "nestly")]
    change(ann, reference, `{"price":250000}`)
    for path in paths {
      refused = cora.post("{path}/download", "")
      expect refused.status() == 409 and refused.text_at("error") == "stale"
      expect ann.get(path).json_at("is_stale") == "true"
    }

    second = export_file(cora)
    expect second.adverts() == ["add|A home||12 Elm Street|Ashby|250000"]

    change(ann, reference, `{"price":240000}`)
    expect download(cora, second.path) == second
    expect ann.get(second.path).json_at("is_stale") == "false"
    expect export_file(cora).adverts() == ["add|A home||12 Elm Street|Ashby|240000"]
  })
}

test "a change to any detail, or to the status, stops a first download" with scenarios {
  with_agency(with_limits(), (cora, ann) => {
    reference = add(ann, Listing { ..cottage(), status: :sold })
    for patch in [
      `{"status":"off_market"}`,
      `{"status":"available"}`,
      `{"category":"residential"}`,
      `{"title":"Cottage"}`,
      `{"description":[{"text":"Cosy."}]}`,
      `{"description":[{"text":"Cosy.","is_optional":true}]}`,
      `{"address":{"house":"14"}}`,
      `{"address":{"postcode":null}}`,
      `{"address":{"is_hidden":true}}`,
      `{"address":{"is_hidden":false}}`,
      `{"bedrooms":3}`,
      `{"bathrooms":1}`,
      `{"floor_area":85}`,
      `{"energy_rating":"C"}`,
    ] {
      path = stage(cora)
      change(ann, reference, patch)
      expect cora.post("{path}/download", "").text_at("error") == "stale"
    }
  })
}

test "a staged export outlasts whatever changes no listing's details" with scenarios {
  with_agency(without_limits(), (cora, ann) => {
    reference = add(ann, shown_home("12", "Elm Street"))
    path = stage(cora)

    _ = add(ann, shown_home("14", "Elm Street"))
    change(ann, reference, `{"price":250000}`)
    expect assign(cora, reference, add_agent(cora, "bo")).status() == 200
    expect describe(cora, with_limits()) == 200
    expect download(cora, path).adverts() == ["add|A home||12 Elm Street|Ashby|250000"]
  })
}
