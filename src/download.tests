import ./dialect { ActionWords, Delimiter, FileFormat, FileHeadings }
import ./listing { Line, Listing, Status }
import ./portal { Portal }
import ./samples { cottage, homefind }
import ./steps { agency, put_listing, send }

// The file that adds "a" with this title and withdraws "b".
fn file_in(format: FileFormat?, title: Line) -> Text {
  var state = agency()
  state.portals.put("homefind", Portal { ..homefind(), file: format })
  put_listing(edit state, "a", Listing { ..cottage(), title })
  for status in [Status.available, :sold] {
    put_listing(edit state, "b", Listing { ..cottage(), status })
    _ = send(edit state)
  }

  file(state, "homefind", 2)
}

test "in any format, a file has the same rows and cells as in ours" {
  title: Line = each("a,b", "a;b", "a|b", `"a" b`, "a\nb;DEL")
  format = FileFormat {
    delimiter: each(Delimiter.all),
    headings: FileHeadings { export: "Lot; \"no\"", reference: "Ref|", action: "Op,\n" },
    actions: ActionWords { add: "new;|,", withdraw: "\"gone" },
  }

  var expected = csv.rows(file_in(none, title), ',')
  expect expected.map(row => row[2]) == ["action", "add", "withdraw"] and expected[1][4] == title
  expected[0] = format.headings.list() + expected[0][3..]
  (expected[1][2], expected[2][2]) = ("new;|,", "\"gone")
  expect csv.rows(file_in(format, title), format.delimiter.symbol[0]) == expected
}
