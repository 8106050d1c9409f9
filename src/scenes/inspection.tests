// What an agent is shown of an export.
import server/scenarios
import ./agency {
  add_cottage, change, export_file, new_agent, respond_to_all, stage, to_hidden, to_sold,
  with_agency,
}
import ./portals { with_limits }

test "an agent inspects how their own listings were fitted" with scenarios {
  with_agency(with_limits(), (cora, ann) => {
    bo = new_agent(cora, "bo")
    (fitted, held) = (add_cottage(ann), add_cottage(bo))
    change(ann, fitted, to_hidden)
    change(
      ann,
      fitted,
      `{"description":[{"text":"Cosy."},{"text":"On Elm St.","is_optional":true}]}`,
    )
    change(bo, held, `{"price":null}`)
    path = stage(cora)

    anns = ann.get(path)
    expect anns.int_at("listings.size") == 1 and anns.text_at("listings.0.action") == "add"
    expect anns.text_at("listings.0.matched_category") == "residential/house"
    expect anns.json_at("listings.0.fields")
      == `{"Type":"HOUSE","Headline":"Stone cottage","Text":"Cosy.","Street":"","Price":"250000"}`
    expect anns.json_at("listings.0.dropped")
      == `[{"text":"On Elm St.","reason":"reveals_address"}]`

    bos = bo.get(path)
    expect bos.int_at("listings.size") == 1 and not bos.contains("action")
    expect bos.json_at("listings.0.problems") == `[{"kind":"missing","column":"Price"}]`

    first = cora.get("{path}?limit=1")
    second = cora.get("{path}?limit=1&from={first.text_at("next")}")
    expect first.text_at("listings.0.reference") == fitted
      and second.text_at("listings.0.reference") == held
  })
}

test "an agent sees what the portal answered" with scenarios {
  with_agency(with_limits(), (cora, ann) => {
    reference = add_cottage(ann)
    _ = respond_to_all(cora, export_file(cora), "rejected")
    file = export_file(cora)
    expect ann.get(file.path).json_at("listings.0.rejection")
      == `{"number":1,"result":"rejected","message":"why"}`
    expect ann.get(file.path).json_at("listings.0.is_delivered") == "false"

    _ = respond_to_all(cora, file, "accepted")
    after = ann.get(file.path)
    expect after.json_at("listings.0.is_delivered") == "true" and not after.contains("rejection")
    expect after.text_at("listings.0.action") == "add" and after.json_at("is_stale") == "false"

    change(ann, reference, to_sold)
    expect ann.get(file.path).json_at("is_stale") == "true"
    expect ann.get(stage(cora)).text_at("listings.0.action") == "withdraw"
    expect ann.get(file.path).status() == 409
  })
}
