// Combines a response's rows into one answer for each listing.
import unicode
import ./delivery { Action, Answer, ExportNumber, Outcome }

const max_message_bytes = 500

pub data Row { line: Int, export_id: Text, reference: Text, outcome: Outcome, message: Text }

// What all of one listing's rows come to.
pub data Verdict { outcome: Outcome = :accepted, message: Text = "" }

// Of a listing's rows, the one with the highest rank decides.
table rank(outcome: Outcome) -> Int {
  :already_listed => 3
  :rejected       => 2
  :not_found      => 1
  :accepted       => 0
}

// Returns the verdicts by reference.
pub fn combine(rows: [Row]) -> Map<Text, Verdict> {
  claim every reference: Text {
    result.get(reference)?.outcome == first_given(rows, reference)
  }

  var verdicts = Map<Text, Verdict>()
  for done, row in rows {
    invariant every reference: Text {
      verdicts.get(reference)?.outcome == first_given(rows[..done], reference)
    }

    edit verdict = verdicts.get_or_insert(row.reference, Verdict {})
    if rank(row.outcome) > rank(verdict.outcome) { verdict.outcome = row.outcome }
    if row.outcome is not :accepted and not unicode.trim(row.message).is_empty() {
      if not verdict.message.is_empty() { verdict.message.add("; ") }
      verdict.message.add(row.message)
    }
  }

  verdicts
}

pub spec fn first_given(rows: [Row], reference: Str) -> Outcome? {
  if gives(rows, reference, :already_listed) { return :already_listed }
  if gives(rows, reference, :rejected) { return :rejected }
  if gives(rows, reference, :not_found) { return :not_found }
  if gives(rows, reference, :accepted) { :accepted } else { none }
}

spec fn gives(rows: [Row], reference: Str, outcome: Outcome) -> Bool {
  any row in rows { row.reference == reference and row.outcome == outcome }
}

// The verdict as an answer to what export `number` asked of the portal.
pub fn Verdict.answer(self, number: ExportNumber, action: Action) -> Answer {
  Answer { number, action, outcome: @outcome, message: @message.first_bytes(max_message_bytes) }
}
