// Requests that come at the same time, crashes and disk faults.
import tasks
import server/scenarios
import ./agency {
  add_cottage, casa_export, change, counts, download, export_file, respond, respond_to_all, stage,
  standings, to_hidden, to_sold, with_agency,
}
import ./portals { closing_row, in_casa_format, parks_rejected, with_limits }

test "a correction that's made while an export is being staged isn't missed" with scenarios {
  with_agency(with_limits(), (cora, ann) => {
    reference = add_cottage(ann)
    _ = simulate(only: [], () => tasks.map_index(2, task => {
      if task == 0 { _ = stage(cora) } else { change(ann, reference, `{"price":1}`) }
    }))

    reply = cora.post("/portals/homefind/exports/1/download", "")
    expect reply.status() == 409 or reply.body.lines()[1].ends_with(",1")
  })
}

test "an address that's hidden while an export is being staged isn't exported" with scenarios {
  with_agency(with_limits(), (cora, ann) => {
    reference = add_cottage(ann)
    _ = simulate(only: [], () => tasks.map_index(2, task => {
      if task == 0 { _ = stage(cora) } else { change(ann, reference, to_hidden) }
    }))

    reply = cora.post("/portals/homefind/exports/1/download", "")
    expect reply.status() is 200 | 409 and not reply.contains("Elm")
  })
}

test "a rejection and a download can come at the same time" with scenarios {
  with_agency(parks_rejected, (cora, _) => {
    _ = add_cottage(cora)
    first = export_file(cora)
    path = stage(cora)
    _ = simulate(only: [], () => tasks.map_index(3, task => match task {
      0 => expect respond_to_all(cora, first, "rejected").status() == 200
      else => _ = download(cora, path)
    }))

    // Whichever is saved first decides, and inspection agrees with the file.
    is_left_out = download(cora, path).rows.is_empty()
    expect standings(cora, path) == [if is_left_out { "parked" } else { "add" }]
    expect export_file(cora).rows.is_empty()
  })
}

test "a refusal and a closing row can come at the same time" with scenarios {
  with_agency(in_casa_format, (cora, _) => {
    (a, _) = (add_cottage(cora), add_cottage(cora))
    file = casa_export(cora)
    receipts = simulate(only: [], () => tasks.map_index(2, task => {
      counts(respond(cora, file, [if task == 0 { "{a};E1;" } else { Text(closing_row) }]))
    }))

    // The refusal stands in either order. The closing row only counts A if it's saved first.
    expect receipts is [(0, 1, 0), (1 | 2, 0, 0)] and casa_export(cora).orders() == ["NEW {a}"]
  })
}

test "a late response, a sale and a new export can come at the same time" with scenarios {
  with_agency(with_limits(), (cora, ann) => {
    reference = add_cottage(ann)
    addition = export_file(cora)
    _ = simulate(only: [], () => tasks.map_index(3, task => match task {
      0 => expect respond_to_all(cora, addition, "accepted").status() == 200
      1 => change(ann, reference, to_sold)
      else => expect cora.post("{stage(cora)}/download", "").status() is 200 | 409
    }))

    expect export_file(cora).actions() == "withdraw"
  })
}

// This runs many times, with a crash, a power loss or a disk fault at each point in `simulate`.
test "whatever fails, a file that was handed out is remembered" with scenarios {
  with_agency(with_limits(), (cora, ann) => {
    reference = add_cottage(ann)
    path = stage(cora)
    reply = simulate(() => cora.post("{path}/download", ""))

    change(ann, reference, to_sold)
    if reply.end is :status(200) { expect export_file(cora).actions() == "withdraw" }
  })
}

test "whatever fails, a response is saved whole or not at all" with scenarios {
  with_agency(with_limits(), (cora, ann) => {
    for _ in 0..2 { _ = add_cottage(ann) }
    file = export_file(cora)
    reply = simulate(() => respond_to_all(cora, file, "accepted"))

    left = export_file(cora).actions()
    expect left == "" or (left == "add add" and reply.end is not :status(200))
    expect respond_to_all(cora, file, "accepted").int_at("delivered") == 2
    expect export_file(cora).actions() == ""
  })
}
