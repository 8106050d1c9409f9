// Turns a staged export into its file, and records what the portal is being sent.
import csv
import ./delivery { Action, action_due, after_sending, Delivery, is_settled }
import ./history
import ./old_data
import ./parking
import ./privacy { screen_version }
import ./staleness
import ./state { Entry, Export, State }

// Returns the export, if its file may be handed out. An older file could undo a newer one.
fn downloadable(state: State, portal: Str, number: Int) -> Export {
  claim succeeds == is_current(state, portal, number)
  claim if succeeds {
    result.recalls == state.recalls and state.exports.row((portal, number)) == result
  }

  batch = state.current_export(portal, number)
  if staleness.is_overtaken(state, batch) { fail staleness.Reason.overtaken.conflict() }
  batch
}

// Whether this is the portal's newest export, and nothing has been recalled since it was drafted.
// Until it's been downloaded, no listing may have been edited either.
pub spec fn is_current(state: State, portal: Str, number: Int) -> Bool {
  state.exports.row((portal, number)) is some(batch)
    and batch.recalls == state.recalls
    and (batch.downloaded_at is not none or (batch.edits else 0) == state.edits)
    and not history.is_superseded(state, portal, number)
}

// Fails if the export is stale for any reason, including those that `mark_sent` has no time to ask
// about.
pub fn check_fresh(state: State, portal: Str, number: Int) {
  claim if succeeds and state.exports.row((portal, number)) is some(batch) {
    batch.screen_version >= screen_version or old_data.has_screened_entries(state, portal)
  }

  staged = state.current_export(portal, number)
  if staleness.reason(state, portal, staged) is some(reason) { fail reason.conflict() }
}

// A row of a file, and its listing's delivery once the file is out.
data Row { action: Action, delivery: Delivery }

// The rows that a portal is due, by reference. Those that are parked stay out of its file.
data Due { rows: Map<Text, Row>, parked: Map<Text, Action> }

fn rows_due(state: State, portal: Str, number: Int, batch: Export) -> Due {
  proved require state.exports.row((portal, number)) == batch
  claim every reference: Text {
    is_due(result.rows.get(reference), state, portal, number, reference)
  }

  var rows = Map<Text, Row>(), parked = Map<Text, Action>()
  keys = state.entries.keys_in(:under(portal))
  for done, key in keys {
    invariant every i in 0..done {
      is_due(rows.get(keys[i].1), state, portal, number, keys[i].1)
    }

    invariant every reference, row in rows { is_due(row, state, portal, number, reference) }

    (_, reference) = key
    entry = state.entries.get((portal, reference)) else panic("the key was just listed")
    earlier = state.deliveries.get((portal, reference))
    action = action_due(earlier, entry.content) else continue
    if parking.parks(state, portal, batch, reference, entry) {
      parked[reference] = action
    } else {
      rows[reference] = Row { action, delivery: after_sending(earlier, entry.content, number) }
    }
  }

  Due { rows, parked }
}

fn note_parked(edit state: State, portal: Str, parked: Map<Text, Action>) {
  _ = state.parked.remove_range(:under(portal))
  for reference, action in parked { state.parked.put((portal, reference), action) }
}

// Fixes the export's rows the first time that it's downloaded. From then on the portal may have
// them.
pub fn mark_sent(edit state: State, portal: Str, number: Int, now: Moment) {
  // The first download records just the rows that are due and aren't parked, and a later one
  // changes nothing.
  claim if succeeds and not history.is_downloaded(old state, portal, number) {
    every name: Text, reference: Text {
      if name == portal and action_for(old state, portal, number, reference) is some(action) {
        state.sent.row((portal, number, reference)) == action
          and is_after_sending(
            state.deliveries.row((portal, reference)),
            old state,
            portal,
            number,
            reference,
          )
      } else {
        state.deliveries.row((name, reference)) == (old state).deliveries.row((name, reference))
          and state.sent.row((name, number, reference))
            == (old state).sent.row((name, number, reference))
      }
    }
  }

  // Whether it sends a row or parks it, a download delivers nothing.
  claim if succeeds {
    every name: Text, reference: Text {
      if state.deliveries.row((name, reference)) is some(after) and after.is_acknowledged() {
        is_settled((old state).deliveries.row((name, reference)), after.content)
      }
    }
  }

  claim if history.is_downloaded(old state, portal, number) { identical(state, old state) }
  claim succeeds == is_current(old state, portal, number)
  claim if succeeds { history.is_downloaded(state, portal, number) }

  // `State.rules` needs these of every change.
  claim if succeeds { history.keeps_exports(state, old state) }
  claim if succeeds and history.is_valid(old state) { history.is_valid(state) }

  batch = downloadable(state, portal, number)
  if batch.downloaded_at is not none { return }

  Due { rows, parked } = rows_due(state, portal, number, batch)
  note_parked(edit state, portal, parked)
  for reference, row in rows {
    invariant every name: Text, other: Text {
      if name == portal and not _rest.has(other) and rows.get(other) is some(done) {
        state.deliveries.row((name, other)) == done.delivery
      } else {
        state.deliveries.row((name, other)) == (old state).deliveries.row((name, other))
      }
    }

    invariant every name: Text, batch_number: Int, other: Text {
      key = (name, batch_number, other)
      if name == portal
          and batch_number == number
          and not _rest.has(other)
          and rows.get(other) is some(done) {
        state.sent.row(key) == done.action
      } else {
        state.sent.row(key) == (old state).sent.row(key)
      }
    }

    state.deliveries.put((portal, reference), row.delivery)
    state.sent.put((portal, number, reference), row.action)
  }

  state.exports.put((portal, number), Export {
    ..batch,
    downloaded_at: now,
    notes_unaccepted: true,
  })
}

spec fn is_parked(state: State, portal: Str, number: Int, reference: Str) -> Bool {
  state.exports.row((portal, number))?.resends_rejected == false
    and state.entries.row((portal, reference)) is some(entry)
    and state.deliveries.row((portal, reference)) is some(delivery)
    and delivery.content == entry.content
    and delivery.refusal() is some(rejection)
    and rejection.result is :rejected
    and entry.content is :advert(_)
    and if history.is_hidden(state, reference) or entry.translation.is_redacted() {
      match delivery.was_sent_other {
        some(was_sent_other) => not was_sent_other
        none => not old_data.may_have_sent_before(state, portal, reference, delivery.since)
      }
    }
}

// No withdrawal is parked, so by `action_due`'s claims this gives each until it's acknowledged.
spec fn action_for(state: State, portal: Str, number: Int, reference: Str) -> Action? {
  if is_parked(state, portal, number, reference) { return none }
  entry = try state.entries.row((portal, reference))
  action_due(state.deliveries.row((portal, reference)), entry.content)
}

spec fn is_due(row: Row?, state: State, portal: Str, number: Int, reference: Str) -> Bool {
  row?.action == action_for(state, portal, number, reference)
    and if row is some(due) {
      is_after_sending(due.delivery, state, portal, number, reference)
    }
}

// Whether `delivery` is the listing's, once export `number` has sent its entry.
spec fn is_after_sending(
  delivery: Delivery?,
  state: State,
  portal: Str,
  number: Int,
  reference: Str,
) -> Bool {
  earlier = state.deliveries.row((portal, reference))
  state.entries.row((portal, reference)) is some(entry)
    and (earlier?.last_sent else 0) < number
    and delivery == after_sending(earlier, entry.content, number)
}

// A withdrawal has no details.
fn cells(entry: Entry, column_count: Size) -> List<Text> {
  match entry.translation {
    :advert(advert) => advert.cells
    :held(_) | :not_for_sale => List.filled(column_count, "")
  }
}

// The file of an export that `mark_sent` has been called on.
pub fn file(state: State, portal: Str, number: Int) -> Text {
  claim succeeds == is_current(state, portal, number)

  // Read back as CSV, it has the headings, and then each row that's on record, once.
  claim if succeeds {
    state.exports.row((portal, number)) is some(staged)
      and csv.rows(result, staged.format.delimiter.separator) returns table
      and is_file_of(table, state, portal, number)
  }

  batch = downloadable(state, portal, number)
  separator = batch.format.delimiter.separator
  var writer = csv.Writer.for_programs(separator)
  headings = batch.format.headings.list() + batch.headings
  writer.write_row(headings)
  spec var table: List<List<Text>> = [headings]
  proof csv.written_table_grows(writer.pending_text(), "", table, 0, writer)
  references = references_sent(state, portal, number)
  for done, reference in references {
    // `table` is what the text so far reads back as.
    invariant csv.is_written_table(writer.pending_text(), table, separator, false)
    invariant table.size == done + 1 and table[0] == headings
    invariant every i in 0..done {
      table[i + 1].size > 2
        and table[i + 1][1] == references[i]
        and is_row_on_record(table[i + 1], state, portal, number)
    }

    row = row_of(state, portal, number, batch, reference)
    spec before = writer.pending_text()
    writer.write_row(row)
    spec table = table + [row]
    proof csv.written_table_grows(writer.pending_text(), before, table, done + 1, writer)
  }

  proof csv.written_table_reads_back(writer.pending_text(), table, separator, false)
  writer.take_text()
}

// A listing that's been deleted since the first download is already off the portal.
fn references_sent(state: State, portal: Str, number: Int) -> List<Text> {
  claim result.all_distinct(reference => reference)
  claim every reference: Text {
    result.has(reference) == has_row(state, portal, number, reference)
  }

  var references = List<Text>()
  keys = state.sent.keys_in(:under((portal, number)))
  for done, key in keys {
    invariant references.all_distinct(reference => reference)
    invariant every reference in references {
      has_row(state, portal, number, reference) and any i in 0..done { keys[i].2 == reference }
    }

    invariant every i in 0..done {
      if has_row(state, portal, number, keys[i].2) { references.has(keys[i].2) }
    }

    if state.properties.has(key.2) { references.push(key.2) }
  }

  references
}

fn row_of(state: State, portal: Str, number: Int, batch: Export, reference: Str) -> List<Text> {
  claim result.size > 2 and result[1] == reference
  claim if state.exports.row((portal, number)) == batch {
    is_row_on_record(result, state, portal, number)
  }

  action = state.sent.get((portal, number, reference)) else panic("the row was just listed")
  entry = state.entries.get((portal, reference)) else panic("the newest export has its entries")
  start: List<Text> = [batch.id, reference, batch.format.actions.word_for(action)]
  start + cells(entry, batch.headings.size)
}

spec fn is_file_of(table: [List<Text>], state: State, portal: Str, number: Int) -> Bool {
  state.exports.row((portal, number)) is some(batch)
    and table.size > 0
    and table[0] == batch.format.headings.list() + batch.headings
    and (every i in 1..table.size {
      is_row_on_record(table[i], state, portal, number)
        and has_row(state, portal, number, table[i][1])
    })
    and (every i in 1..table.size {
      every j in 1..i { table[i][1] != table[j][1] }
    })
    and every reference: Text {
      if has_row(state, portal, number, reference) {
        any i in 1..table.size { table[i][1] == reference }
      }
    }
}

spec fn has_row(state: State, portal: Str, number: Int, reference: Str) -> Bool {
  state.sent.row((portal, number, reference)) is not none
    and state.properties.row(reference) is not none
}

spec fn is_row_on_record(row: [Text], state: State, portal: Str, number: Int) -> Bool {
  row.size > 2
    and state.exports.row((portal, number)) is some(batch)
    and state.sent.row((portal, number, row[1])) is some(action)
    and state.entries.row((portal, row[1])) is some(entry)
    and row[0] == batch.id
    and row[2] == batch.format.actions.word_for(action)
    and match entry.translation {
      :advert(advert) => row[3..] == advert.cells
      :held(_) | :not_for_sale => row.size == 3 + batch.headings.size
        and every i in 3..row.size { row[i] == "" }
    }
}
