test "a response may come from a spreadsheet" {
  rows = parse("\u{feff}Result, Reference ,EXPORT,Other\r\nAccepted , r1,e1,x\r\n\r\n")
  expect rows
    == [Row { line: 2, export_id: "e1", reference: "r1", outcome: :accepted, message: "" }]
}

test "only the start of a long message is kept" {
  rows = parse("export,reference,result,message\ne1,r1,rejected,{"é".repeat(300)}")
  expect rows[0].message == "é".repeat(250)
}

test "a response that can't be understood is refused" {
  text = each(
    "",
    "e1,r1,accepted",
    "export,reference,result\ne1,r1,maybe",
    "export,reference,result\ne1,r1",
    "export,reference,result\ne1,\"r1,accepted",
    "reference,result\nr1,accepted",
    "export,reference,result,Result\ne1,r1,accepted,rejected",
    "export,reference,result\ne1,r1,accepted\ne1,r1,rejected",
  )

  expect parse(text) fails error.Error { status: 400, .. }
}

test "no upload crashes the parser" (body: List<u8>) {
  _ = parse(concat([each("", "export,reference,result\n"), body])) catch _ { return }
}
