// The answer that these rows come to, when each is about the same listing.
fn answer_to(said: [(Outcome, Text)]) -> Answer {
  rows = said.map(((outcome, message)) => Row {
    line: 2,
    export_id: "e",
    reference: "r",
    outcome,
    message,
  })

  combine(rows)["r"].answer(1, :add)
}

test "of a listing's results, the first in the order of precedence counts" {
  (a, b, c) = (each(Outcome.all), each(Outcome.all), each(Outcome.all))
  order: List<Outcome> = [:already_listed, :rejected, :not_found, :accepted]
  expect answer_to([(a, ""), (b, ""), (c, "")]).outcome
    == order.first_where(outcome => [a, b, c].has(outcome))
}

test "the messages of the rows that aren't accepted are joined in order" {
  said: List<(Outcome, Text)> = [
    (:not_found, "Gone"),
    (:accepted, "Received"),
    (:rejected, " "),
    (:already_listed, "Twice"),
    (:rejected, "Twice"),
  ]

  expect answer_to(said).message == "Gone; Twice; Twice"
}

test "only the start of a long message is kept" {
  long = "é".repeat(300)
  expect answer_to([(:rejected, long)]).message == "é".repeat(250)
  expect answer_to([(:rejected, "a"), (:rejected, long), (:rejected, "b")]).message
    == "a; {"é".repeat(248)}"
}
