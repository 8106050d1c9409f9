// A closing row accepts the rest of its export's file.
import server/scenarios { kill, start }
import ./agency { add_cottage, casa_export, change, counts, File, respond, to_sold, with_agency }
import ./portals { closing_row, in_casa_format }

test "a closing row delivers all but what an earlier upload refused" with scenarios {
  with_agency(in_casa_format, (cora, _) => {
    (_, b, _) = (add_cottage(cora), add_cottage(cora), add_cottage(cora))
    file = casa_export(cora)
    expect counts(respond(cora, file, [])) == (0, 0, 0)
    expect counts(respond(cora, file, ["{b};E1;No photo"])) == (0, 1, 0)
    kill()
    start([])

    expect counts(respond(cora, file, [closing_row])) == (2, 0, 0)
    expect casa_export(cora).orders() == ["NEW {b}"]
  })
}

test "a closing row passes over the listings in its own upload, wherever it stands" with scenarios {
  with_agency(in_casa_format, (cora, _) => {
    (_, b, _) = (add_cottage(cora), add_cottage(cora), add_cottage(cora))
    rows = each<List<Text>>(
      [closing_row, "{b};E1;"],
      ["{b};E1;", closing_row],
      [closing_row, "{b};E77;", " {closing_row}"],
    )

    expect counts(respond(cora, casa_export(cora), rows)) == (2, 1, 0)
    expect casa_export(cora).orders() == ["NEW {b}"]
  })
}

test "a late closing row delivers no newer change" with scenarios {
  with_agency(in_casa_format, (cora, _) => {
    (a, b) = (add_cottage(cora), add_cottage(cora))
    first = casa_export(cora)
    change(cora, a, `{"price":1}`)
    change(cora, b, to_sold)
    c = add_cottage(cora)
    second = casa_export(cora)
    expect second.orders() == ["NEW {a}", "DEL {b}", "NEW {c}"]

    misplaced = respond(cora, File { ..first, path: second.path }, [closing_row])
    expect misplaced.status() == 409 and misplaced.text_at("error") == "wrong_export"
    expect counts(respond(cora, first, [closing_row])) == (0, 0, 2)
    expect casa_export(cora).orders() == ["UPD {a}", "DEL {b}", "NEW {c}"]
  })
}

test "a closing row goes by the refusals in its own export, and no other" with scenarios {
  with_agency(in_casa_format, (cora, _) => {
    (a, b) = (add_cottage(cora), add_cottage(cora))
    (first, second) = (casa_export(cora), casa_export(cora))
    _ = respond(cora, first, ["{a};{each("E1", "E77", "E404")};"])
    _ = respond(cora, second, ["{a};E1;", "{b};E1;"])
    expect counts(respond(cora, first, [closing_row])) == (1, 0, 0)

    third = casa_export(cora)
    expect third.orders() == ["NEW {a}"]
      and counts(respond(cora, third, [closing_row])) == (1, 0, 0)
  })
}

test "a closing row delivers a withdrawal, and counts a deleted listing as outdated"
    with scenarios {
  with_agency(in_casa_format, (cora, _) => {
    (a, b) = (add_cottage(cora), add_cottage(cora))
    additions = casa_export(cora)
    _ = respond(cora, additions, ["{b};E1;"])
    expect counts(respond(cora, additions, ["{b};OK;"])) == (1, 0, 0)
    change(cora, a, to_sold)
    expect counts(respond(cora, casa_export(cora), [closing_row])) == (1, 0, 0)
    expect cora.delete("/listings/{a}").status() == 204

    // B was once refused in that export, so it's still passed over.
    expect counts(respond(cora, additions, [closing_row])) == (0, 0, 1)
  })
}

test "a closing row with a reference is refused, with all of its upload" with scenarios {
  with_agency(in_casa_format, (cora, _) => {
    (a, b) = (add_cottage(cora), add_cottage(cora))
    file = casa_export(cora)
    refused = respond(cora, file, ["{a};OK;", "{b};E1;", "{a};DONE;"])
    expect refused.status() == 400 and refused.text_at("error") == "bad_response"
    expect casa_export(cora).actions() == "NEW NEW"
    expect counts(respond(cora, file, [closing_row])) == (2, 0, 0)
  })
}
