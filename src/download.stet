// Turns a staged export into its file, and records what the portal is being sent.
import csv
import error
import ./delivery { action_due, after_sending }
import ./portal { fixed_headings }
import ./state { Entry, Export, State }

// Returns the export, if its file may be handed out. An older file could undo a newer one.
fn downloadable(state: State, portal: Str, number: Int) -> Export {
  batch = state.current_export(portal, number)
  if state.is_stale(batch) {
    fail error.conflict(
      "a property was taken off the market or a hidden address changed since, so stage another export",
      code: "stale",
    )
  }

  batch
}

// Fixes the export's rows the first time that it's downloaded. From then on the portal may have
// them.
pub fn mark_sent(edit state: State, portal: Str, number: Int, now: Moment) {
  batch = downloadable(state, portal, number)
  if batch.downloaded_at is not none { return }

  for key in state.entries.all().under(portal).keys() {
    entry = state.entries.get(key) else panic("the key was just listed")
    earlier = state.deliveries.get(key)
    action = action_due(earlier, entry.content) else continue
    state.deliveries.put(key, after_sending(earlier, entry.content, number))
    state.sent.insert((portal, number, key.1), action)
  }

  state.exports.put((portal, number), Export { ..batch, downloaded_at: now })
}

// A withdrawal has no details.
fn cells(entry: Entry, column_count: Size) -> List<Text> {
  match entry.translation {
    :advert(advert) => advert.cells
    :held(_) | :not_for_sale => List.filled(column_count, "")
  }
}

// The file of an export that `mark_sent` has been called on.
pub fn file(state: State, portal: Str, number: Int) -> Text {
  batch = downloadable(state, portal, number)
  var writer = csv.Writer.for_programs(',')
  writer.write_row(fixed_headings + batch.headings)
  for row in state.sent.all().under((portal, number)) {
    (_, _, reference) = row.key()

    // A listing that's been deleted since the first download is already off the portal.
    if not state.properties.has(reference) { continue }
    entry = state.entries.get((portal, reference)) else panic("the newest export has its entries")
    start: List<Text> = [batch.id, reference, row.value().name]
    writer.write_row(start + cells(entry, batch.headings.size))
  }

  writer.take_text()
}
