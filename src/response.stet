// Reads a portal's row-by-row response to an export, and records it.
import csv
import error
import json { Json }
import ./delivery { Answer, Outcome }
import ./state { State }

const max_columns = 100
const max_message_bytes = 500

pub data Row { line: Int, export_id: Text, reference: Text, outcome: Outcome, message: Text }

fn malformed(line: Int) -> error.Error {
  error.bad_request("line {line} isn't well-formed CSV", code: "bad_response")
}

fn required_cell(reader: csv.Reader, column: Str) -> Text {
  (reader.get(column) else panic("the header was checked")).trim()
}

fn read_row(reader: csv.Reader) -> Row {
  line: Int = reader.line
  outcome = Outcome.from_name(required_cell(reader, "result").lower_ascii())
    else fail error.bad_request(
      "line {line}: the result must be accepted, rejected, not_found or already_listed",
      code: "bad_response",
    )

  Row {
    line,
    export_id: required_cell(reader, "export"),
    reference: required_cell(reader, "reference"),
    outcome,
    message: (reader.get("message") else "").first_bytes(max_message_bytes),
  }
}

pub fn parse(body: [u8]) -> List<Row> {
  text = body.utf8() else fail error.bad_request("the response isn't UTF-8", code: "bad_response")
  var reader = csv.named_reader(text, ',', max_columns) catch e { fail malformed(e.line) }
  reader.rename_columns(name => name.trim().lower_ascii()) catch e { fail malformed(e.line) }
  if not ["export", "reference", "result"].all(column => reader.names.has(column)) {
    fail error.bad_request("the header needs export, reference and result", code: "bad_response")
  }

  var rows = List<Row>(), answered = Set<Text>()
  while reader.next() catch e { fail malformed(e.line) } {
    row = read_row(reader)
    if not answered.add(row.reference) {
      fail error.bad_request("line {row.line} answers a listing again", code: "bad_response")
    }

    rows.push(row)
  }

  rows
}

// How many of a response's rows came to each end.
pub data Receipt is Json {
  delivered: Int = 0,
  undelivered: Int = 0,
  outdated: Int = 0,  // A later export has sent something else, or the listing is deleted.
}

// This may fail partway, so call it in a change, which is then undone.
pub fn record(edit state: State, portal: Str, number: Int, rows: [Row]) -> Receipt {
  // Whatever the rows say, they don't deliver a change that was first sent in a later export.
  claim every reference: Text {
    if (old state).deliveries.row((portal, reference)) is some(before) and number < before.since {
      state.deliveries.row((portal, reference)) is some(after)
        and after.content == before.content
        and after.since == before.since
        and after.is_acknowledged() == before.is_acknowledged()
    }
  }

  batch = error.found(state.exports.get((portal, number)))
  if batch.downloaded_at is none {
    fail error.conflict("the export hasn't been downloaded", code: "not_downloaded")
  }

  var receipt = Receipt {}
  for row in rows {
    // An old response that's uploaded to a newer export would otherwise deliver that one's changes.
    if row.export_id != batch.id {
      fail error.conflict("line {row.line} answers another export", code: "wrong_export")
    }

    action = state.sent.get((portal, number, row.reference)) else fail error.conflict(
      "line {row.line} names a listing that wasn't in the file",
      code: "not_in_export",
    )

    if not state.properties.has(row.reference) {
      receipt.outdated += 1
      continue
    }

    var delivery = state.deliveries.get((portal, row.reference)) else panic("the listing was sent")
    delivery.record(Answer { number, action, outcome: row.outcome, message: row.message })
    if number < delivery.since {
      receipt.outdated += 1
    } else if delivery.is_acknowledged() {
      receipt.delivered += 1
    } else {
      receipt.undelivered += 1
    }

    state.deliveries.put((portal, row.reference), delivery)
  }

  receipt
}
