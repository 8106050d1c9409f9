// Reads a portal's row-by-row response to an export, and records it.
import csv
import error
import json { Json }
import unicode
import ./delivery { after_answer, after_forgetting, Outcome }
import ./dialect { key_of, Meaning, ResponseFormat, ResponseHeadings }
import ./old_data
import ./state { State }
import ./verdict { combine, first_given, Row, Verdict }

const max_columns = 100
const max_unknown_results = 20

// A row which says that the portal accepted whatever it hasn't refused.
pub data ClosingRow { line: Int, export_id: Text }

pub data Upload {
  rows: List<Row> = [],
  closing_rows: List<ClosingRow> = [],
  unknown_results: List<Text> = [],
}

fn malformed(line: Int) -> error.Error {
  error.bad_request("line {line} isn't well-formed CSV", code: "bad_response")
}

// Where a row has each of its cells. Any other column is ignored.
data Layout { width: Size, export: Size, reference: Size, result: Size, message: Size? }

fn read_header(cells: [Text], headings: ResponseHeadings) -> Layout {
  keys = cells.map(cell => key_of(cell))
  (some(export), some(reference), some(result)) = (
    find_column(keys, headings.export),
    find_column(keys, headings.reference),
    find_column(keys, headings.result),
  )
    else fail error.bad_request(
      "the header needs the portal's delimiter, and its headings for export, reference and result",
      code: "bad_response",
    )

  message = find_column(keys, headings.message)
  Layout { width: cells.size, export, reference, result, message }
}

fn find_column(keys: [Text], heading: Str) -> Size? {
  key = key_of(heading)
  if keys.count(other => other == key) > 1 {
    fail error.bad_request("the header repeats a heading", code: "bad_response")
  }

  keys.find(key)
}

// Reads the portal's words for its results, and notes those that its description lacks.
type Glossary {
  meanings: Map<Text, Meaning>,
  allows_unknown: Bool,
  unknown: Map<Text, Text> = Map(),  // each word as it was first written, by its key
}

fn Glossary.look_up(edit self, word: Str, line: Int) -> Meaning {
  key = key_of(word)
  if key.is_empty() {
    fail error.bad_request("line {line} has no result", code: "bad_response")
  }

  if @meanings.get(key) is some(meaning) { return meaning }
  if not @allows_unknown {
    fail error.bad_request(
      "line {line}: the result must be accepted, rejected, not_found or already_listed",
      code: "bad_response",
    )
  }

  if @unknown.size < max_unknown_results and not @unknown.has(key) {
    @unknown[key] = unicode.trim(word)
  }

  :rejected
}

fn Upload.add_row(edit self, cells: [Text], line: Int, layout: Layout, edit glossary: Glossary) {
  if cells.size != layout.width { fail malformed(line) }
  (export_id, reference) = (cells[layout.export].trim(), cells[layout.reference].trim())
  if glossary.look_up(cells[layout.result], line).outcome is some(outcome) {
    message: Text = if layout.message is some(at) { cells[at] } else { "" }
    @rows.push(Row { line, export_id, reference, outcome, message })
  } else if reference.is_empty() {
    @closing_rows.push(ClosingRow { line, export_id })
  } else {
    fail error.bad_request(
      "line {line} is a closing row, but has a reference",
      code: "bad_response",
    )
  }
}

pub fn parse(body: [u8], format: ResponseFormat) -> Upload {
  text = body.utf8() else fail error.bad_request("the response isn't UTF-8", code: "bad_response")
  var reader = csv.reader(text, format.delimiter.separator)
  reader.max_cells = max_columns
  _ = reader.next() catch e { fail malformed(e.line) }
  layout = read_header(reader.row, format.headings)

  var glossary = Glossary {
    meanings: format.meanings(),
    allows_unknown: format.results is not none,
  }

  var upload = Upload {}
  while reader.next() catch e { fail malformed(e.line) } {
    upload.add_row(reader.row, reader.line, layout, edit glossary)
  }

  upload.unknown_results = glossary.unknown.values()
  upload
}

// How many of the listings that a response answers came to each end.
pub data Receipt is Json {
  delivered: Int = 0,
  undelivered: Int = 0,
  outdated: Int = 0,  // A later export has sent something else, or the listing is deleted.
  unknown_results: List<Text>,
}

// An old response that's uploaded to a newer export would otherwise deliver that one's changes.
fn wrong_export(line: Int) -> error.Error {
  error.conflict("line {line} answers another export", code: "wrong_export")
}

fn check_export(state: State, portal: Str, number: Int, upload: Upload) {
  claim succeeds == answers_export(upload, state, portal, number)

  batch = error.found(state.exports.get((portal, number)))
  if batch.downloaded_at is none {
    fail error.conflict("the export hasn't been downloaded", code: "not_downloaded")
  }

  for row in upload.closing_rows {
    if row.export_id != batch.id { fail wrong_export(row.line) }
  }

  for row in upload.rows {
    if row.export_id != batch.id { fail wrong_export(row.line) }
    if not state.sent.has((portal, number, row.reference)) {
      fail error.conflict(
        "line {row.line} names a listing that wasn't in the file",
        code: "not_in_export",
      )
    }
  }
}

// The upload's verdicts by reference, with those that a closing row stands for.
fn verdicts_of(state: State, portal: Str, number: Int, upload: Upload) -> Map<Text, Verdict> {
  claim every reference: Text {
    result.get(reference)?.outcome == outcome_for(reference, upload, state, portal, number)
  }

  var verdicts = combine(upload.rows)
  if upload.closing_rows.is_empty() { return verdicts }

  keys = state.sent.keys_in(:under((portal, number)))
  for done, key in keys {
    invariant every other: Text {
      verdicts.get(other)?.outcome
        == if keys[..done].has((portal, number, other)) {
          outcome_for(other, upload, state, portal, number)
        } else {
          first_given(upload.rows, other)
        }
    }

    (_, _, reference) = key
    if not verdicts.has(reference) and not may_be_unaccepted(state, portal, number, reference) {
      verdicts[reference] = Verdict { outcome: :accepted }
    }
  }

  verdicts
}

// Whether an upload for this export may have given the listing a result other than `accepted`.
fn may_be_unaccepted(state: State, portal: Str, number: Int, reference: Str) -> Bool {
  state.unaccepted.has((portal, number, reference))
    or old_data.may_have_refused(state, portal, number, reference)
}

fn note_unaccepted(edit state: State, portal: Str, number: Int, verdicts: Map<Text, Verdict>) {
  for reference, verdict in verdicts {
    invariant every name: Text, batch: Int, other: Text {
      key = (name, batch, other)
      if name == portal
          and batch == number
          and not _rest.has(other)
          and verdicts.get(other) is some(done)
          and done.outcome is not :accepted {
        state.unaccepted.row(key) == done.outcome
      } else {
        state.unaccepted.row(key) == (old state).unaccepted.row(key)
      }
    }

    if verdict.outcome is not :accepted {
      state.unaccepted.put((portal, number, reference), verdict.outcome)
    }
  }
}

pub fn record(edit state: State, portal: Str, number: Int, upload: Upload) -> Receipt {
  // Whatever the rows say, they don't deliver a change that was first sent in a later export.
  claim every reference: Text {
    if (old state).deliveries.row((portal, reference)) is some(before) and number < before.since {
      state.deliveries.row((portal, reference)) is some(after)
        and after.content == before.content
        and after.since == before.since
        and after.is_acknowledged() == before.is_acknowledged()
    }
  }

  // A response is taken exactly if each row has this export's id, and was in its file.
  claim succeeds == answers_export(upload, old state, portal, number)

  // It changes only this portal's deliveries, for the listings that it has a verdict on. Each of
  // those records its verdict, as an answer to what this export asked of it.
  claim identical(state, State {
    ..old state,
    deliveries: state.deliveries,
    unaccepted: state.unaccepted,
  })

  claim if fails { identical(state, old state) }
  claim if succeeds and verdicts_of(old state, portal, number, upload) returns given {
    every name: Text, reference: Text {
      if name == portal and given.get(reference) is some(verdict) {
        has_recorded(state, old state, portal, number, reference, verdict)
      } else {
        state.deliveries.row((name, reference)) == (old state).deliveries.row((name, reference))
      }
    }
  }

  // It adds just its own unaccepted rows to those that are remembered.
  claim if succeeds {
    every name: Text, batch: Int, reference: Text {
      key = (name, batch, reference)
      (state.unaccepted.row(key) is not none)
        == ((old state).unaccepted.row(key) is not none
          or (name == portal and batch == number and has_unaccepted_row(upload, reference)))
    }
  }

  // A listing that no row names is only delivered by a closing row, and then only if it was in this
  // export's file and no earlier upload gave it another result.
  claim every reference: Text {
    if is_newly_delivered(state, old state, portal, reference)
        and not upload.rows.any(row => row.reference == reference) {
      not upload.closing_rows.is_empty()
        and (old state).sent.row((portal, number, reference)) is not none
        and (old state).unaccepted.row((portal, number, reference)) is none
    }
  }

  // Nor does any row deliver a listing that this export's file left out, as it does a parked one.
  claim every reference: Text {
    if is_newly_delivered(state, old state, portal, reference) {
      (old state).sent.row((portal, number, reference)) is not none
    }
  }

  // A listing that any row refuses isn't delivered, whatever its other rows say.
  claim every row in upload.rows {
    if row.outcome is :rejected | :already_listed {
      not is_newly_delivered(state, old state, portal, row.reference)
    }
  }

  check_export(state, portal, number, upload)
  verdicts = verdicts_of(state, portal, number, upload)
  note_unaccepted(edit state, portal, number, verdicts)
  oldest = state.oldest_export(portal)
  var receipt = Receipt { unknown_results: upload.unknown_results }
  for reference, verdict in verdicts {
    invariant every name: Text, other: Text {
      if name == portal and not _rest.has(other) and verdicts.get(other) is some(done) {
        has_recorded(state, old state, portal, number, other, done)
      } else {
        state.deliveries.row((name, other)) == (old state).deliveries.row((name, other))
      }
    }

    if not state.properties.has(reference) {
      receipt.outdated += 1
      continue
    }

    action = state.sent.get((portal, number, reference)) else panic("it was in the file")
    earlier = state.deliveries.get((portal, reference)) else panic("the listing was sent")
    delivery = after_forgetting(after_answer(earlier, verdict.answer(number, action)), oldest)
    if number < delivery.since {
      receipt.outdated += 1
    } else if delivery.is_acknowledged() {
      receipt.delivered += 1
    } else {
      receipt.undelivered += 1
    }

    state.deliveries.put((portal, reference), delivery)
  }

  receipt
}

spec fn answers_export(upload: Upload, state: State, portal: Str, number: Int) -> Bool {
  state.exports.row((portal, number)) is some(batch)
    and batch.downloaded_at is not none
    and (every row in upload.closing_rows { row.export_id == batch.id })
    and every row in upload.rows {
      row.export_id == batch.id and state.sent.row((portal, number, row.reference)) is not none
    }
}

spec fn outcome_for(
  reference: Str,
  upload: Upload,
  state: State,
  portal: Str,
  number: Int,
) -> Outcome? {
  if first_given(upload.rows, reference) is some(outcome) { return outcome }

  if not upload.closing_rows.is_empty()
      and state.sent.row((portal, number, reference)) is not none
      and not may_be_unaccepted(state, portal, number, reference) {
    :accepted
  } else {
    none
  }
}

spec fn has_unaccepted_row(upload: Upload, reference: Str) -> Bool {
  any row in upload.rows { row.reference == reference and row.outcome is not :accepted }
}

spec fn is_newly_delivered(state: State, earlier: State, portal: Str, reference: Str) -> Bool {
  state.deliveries.row((portal, reference))?.is_acknowledged() == true
    and earlier.deliveries.row((portal, reference))?.is_acknowledged() != true
}

// A verdict on a listing that's been deleted is ignored.
spec fn has_recorded(
  state: State,
  earlier: State,
  portal: Str,
  number: Int,
  reference: Str,
  verdict: Verdict,
) -> Bool {
  key = (portal, reference)
  if earlier.properties.row(reference) is none {
    return state.deliveries.row(key) == earlier.deliveries.row(key)
  }

  earlier.deliveries.row(key) is some(before)
    and earlier.sent.row((portal, number, reference)) is some(action)
    and number >= 1
    and before.can_take(verdict.answer(number, action))
    and state.deliveries.row(key) == after_forgetting(
      after_answer(before, verdict.answer(number, action)),
      earlier.oldest_export(portal),
    )
}
