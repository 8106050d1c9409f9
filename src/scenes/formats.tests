// Describing a portal, and writing its files in its own format.
import server/scenarios
import ../listing { Listing }
import ../main { with_server }
import ../samples { cottage }
import ./agency {
  add, add_cottage, casa_export, change, describe, download, export_file, File, log_in, new_agent,
  respond, respond_to_all, stage, to_sold, with_agency,
}
import ./portals { casa_file, casa_response, in_casa_format, title_and_price, with_limits }

test "a coordinator describes a portal, and agents can read it" with scenarios {
  with_server(() => {
    cora = log_in("cora")
    (ann, body) = (new_agent(cora, "ann"), with_limits())
    expect ann.put("/portals/homefind", body).status() == 403
    expect cora.put("/portals/homefind", body).status() == 201
    expect cora.put("/portals/homefind", body).status() == 200
    expect cora.put("/portals/homefind", body.replace("Headline", "Type")).status() == 400
    expect ann.get("/portals").json_at("portals") == `["homefind"]`
    expect ann.get("/portals/homefind").body == body
  })
}

test "a portal's format is shown, and one that breaks a rule changes nothing" with scenarios {
  with_agency(in_casa_format, (cora, _) => {
    shown = cora.get("/portals/homefind").body
    expect shown.contains(casa_file) and shown.contains(casa_response)
    for (good, bad) in [
      (`";"`, `":"`),
      (`"DEL"`, `"new"`),
      (`"Ref","action"`, `"Price","action"`),
      (`"WARN"`, `"ok"`),
      (`"OK":"accepted"`, `"OK":"fine"`),
    ] {
      expect describe(cora, in_casa_format.replace(good, bad)) == 400
      expect cora.get("/portals/homefind").body == shown
    }

    upserts = in_casa_format.replace("NEW", "UPSERT").replace("UPD", "UPSERT")
    expect describe(cora, upserts) == 200
  })
}

test "a file is in its portal's format, and inspection keeps our words" with scenarios {
  with_agency(in_casa_format, (cora, _) => {
    a = add(cora, Listing { ..cottage(), title: "Big; bright, airy" })
    first = casa_export(cora)
    expect first.text.lines()
      == ["Batch;Ref;Op;Title;Price", "{first.id()};{a};NEW;\"Big; bright, airy\";250000"]
    expect cora.get(first.path).text_at("listings.0.action") == "add"
    expect respond(cora, first, ["{a}; ok ;"]).int_at("delivered") == 1

    change(cora, a, `{"price":240000}`)
    expect casa_export(cora).orders() == ["UPD {a}"]

    change(cora, a, to_sold)
    last = casa_export(cora)
    expect last.text.lines()[1..] == ["{last.id()};{a};DEL;;"]
  })
}

test "a new format changes no export that's been staged, and sends nothing again" with scenarios {
  with_agency(in_casa_format, (cora, _) => {
    expect describe(cora, title_and_price()) == 200
    _ = add_cottage(cora)
    _ = respond_to_all(cora, export_file(cora), "accepted")
    b = add_cottage(cora)
    path = stage(cora)
    early: File? = if each(true, false) { download(cora, path) } else { none }

    expect describe(cora, in_casa_format) == 200
    second = download(cora, path)
    expect early is none or early == second
    expect second.text.lines()
      == ["export,reference,action,Title,Price", "{second.id()},{b},add,Stone cottage,250000"]

    refused = respond_to_all(cora, second, "accepted")
    expect refused.status() == 400 and refused.text_at("error") == "bad_response"
    expect respond(cora, File { ..second, dialect: :casa }, ["{b};OK;"]).int_at("delivered") == 1
    expect casa_export(cora).text.lines() == ["Batch;Ref;Op;Title;Price"]
  })
}
