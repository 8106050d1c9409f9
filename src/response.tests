import ./dialect { Delimiter }

const ours = ResponseFormat {}

test "a response may come from a spreadsheet" {
  rows = parse("\u{feff}Result, Reference ,EXPORT,Other\r\nAccepted , r1,e1,x\r\n\r\n", ours).rows
  expect rows
    == [Row { line: 2, export_id: "e1", reference: "r1", outcome: :accepted, message: "" }]
}

test "a response is read in its portal's delimiter and headings, and other columns are ignored" {
  format = ResponseFormat {
    delimiter: each(Delimiter.all),
    headings: ResponseHeadings { reference: "Référence ", result: "message", message: "Text" },
  }

  text = "result/text/ RÉFÉRENCE/Note/Note/Message/export\naccepted/\"a/b\"/r1/x/y/rejected/e1"
  message = "a{format.delimiter.symbol}b"
  expect parse(text.replace("/", format.delimiter.symbol), format).rows
    == [Row { line: 2, export_id: "e1", reference: "r1", outcome: :rejected, message }]
}

fn coded() -> ResponseFormat {
  ResponseFormat { results: Map.of_pairs([(" Ok", :accepted), ("Gelöscht", :not_found)]) }
}

// Reads a response that gives each of these results to a listing of its own.
fn parse_results(words: [Text]) -> Upload {
  var text = "export,reference,result\n"
  for at, word in words { text.add("e1,r{at},{word}\n") }
  parse(text, coded())
}

test "a portal's words replace ours, and any other counts as rejected" {
  upload = parse_results(["OK ", "GELÖSCHT", " e77 ", "accepted", "E77"])
  expect upload.rows.map(row => row.outcome)
    == [:accepted, :not_found, :rejected, :rejected, :rejected]
  expect upload.unknown_results == ["e77", "accepted"]
  expect parse_results([each("", " ")]) fails error.Error { status: 400, .. }
}

test "only the first 20 unknown words are reported" {
  upload = parse_results(List.filled_by(50, at => "E{at / 2}"))
  expect upload.unknown_results == List.filled_by(20, at => "E{at}")
  expect upload.rows.size == 50 and upload.rows.all(row => row.outcome is :rejected)
}

test "a response that can't be understood is refused" {
  text = each(
    "",
    "e1,r1,accepted",
    "export,reference,result\ne1,r1,maybe",
    "export,reference,result\ne1,r1, ",
    "export,reference,result\ne1,,rest_accepted",
    "export,reference,result\ne1,r1",
    "export,reference,result\ne1,r1,accepted,more",
    "export;reference;result\ne1;r1;accepted",
    "export,reference,result{",".repeat(98)}",
    "export,reference,result\ne1,\"r1,accepted",
    "reference,result\nr1,accepted",
    "export,reference,result,Result\ne1,r1,accepted,rejected",
  )

  expect parse(text, ours) fails error.Error { status: 400, .. }
}

test "no upload crashes the parser" (body: List<u8>) {
  _ = parse(concat([each("", "export,reference,result\n"), body]), each(ours, coded())) catch _ {
    return
  }
}
