// The allowances for data that an older release wrote. Such data is known by its layout, which is
// the number of a file in saved/. Each of these began to keep something:
//   2  the version of the screen that an export passed
//   3  the count of edits, and the hidden addresses of deleted listings
//   4  each export's unaccepted rows
//   5  the parked rows, which in this layout alone could be withdrawals
//   6  the acknowledgments that may be undone, and whether a listing was sent other cells
// Layout 7 is 6 under other names. src/old_delivery.stet has the allowances inside a delivery.
import ./advert { is_screened }
import ./listing { Listing }
import ./privacy { Screen, screen_version }
import ./staging
import ./state { Export, max_exports, State }

// Whether the portal's newest export passed an older version of the screen, and gives an address
// that today's finds. One from before layout 2 has version 0.
pub fn is_underscreened(state: State, portal: Str, batch: Export) -> Bool {
  claim result
    == (batch.screen_version < screen_version and not has_screened_entries(state, portal))

  if batch.screen_version >= screen_version { return false }

  hidden = staging.hidden_addresses(state)
  keys = state.entries.keys_in(:under(portal))
  for key in keys {
    (_, reference) = key
    entry = state.entries.get((portal, reference)) else panic("the key was just listed")
    :advert(advert) = entry.translation else continue
    property = state.properties.get(reference) else panic("each entry has its listing")
    screen = Screen(property.listing.address, hidden)
    if advert.cells.any(cell => screen.is_revealed_by(cell)) { return true }
  }

  false
}

// Whether each advert staged for the portal passes the screen as it is now.
pub spec fn has_screened_entries(state: State, portal: Str) -> Bool {
  every reference: Text { has_screened_entry(state, portal, reference) }
}

spec fn has_screened_entry(state: State, portal: Str, reference: Str) -> Bool {
  entry = state.entries.row((portal, reference)) else return true
  :advert(advert) = entry.translation else return true
  state.properties.row(reference) is some(property)
    and is_screened(advert.cells, property.listing.address, staging.hidden_addresses(state))
}

// Whether the portal's newest export was staged before layout 3, is yet to be downloaded, and may
// have missed a correction that wasn't counted.
pub fn misses_uncounted_edit(state: State, portal: Str, batch: Export) -> Bool {
  if batch.edits is not none or batch.downloaded_at is not none { return false }

  fresh = staging.draft(state, portal).entries
  state.entries.all().under(portal).any(row => fresh[row.key().1].content != row.value().content)
}

// Whether the portal may have refused the listing in a file that was first downloaded before layout
// 4. Only the latest refusal was kept then, which may have replaced one in this export.
pub fn may_have_refused(state: State, portal: Str, number: Int, reference: Str) -> Bool {
  if state.exports.get((portal, number))?.notes_unaccepted == true { return false }
  state.deliveries.get((portal, reference)) is some(delivery) and delivery.was_refused_since(number)
}

// Whether a file before export `number` may have had a row for the listing. This stands in for
// `was_sent_other` in a delivery from before layout 6.
pub fn may_have_sent_before(state: State, portal: Str, reference: Str, number: Int) -> Bool {
  if number == 1 { return false }

  // No export is forgotten until a portal has as many as are kept, and from then on it always has.
  keys = state.exports.keys_in(:under(portal))
  if keys.size >= max_exports and not state.exports.has((portal, 1)) { return true }
  keys.any(((_, earlier)) => earlier < number and state.sent.has((portal, earlier, reference)))
}

// Whether this change sells a listing that a downloaded file has parked. A file from layout 5 may
// lack its withdrawal, so this stops it even if the listing was already off the market. A row
// that's parked today counts too (NOTES.md), so this can't be removed once the old data has gone.
pub fn sells_parked(state: State, reference: Str, earlier: Listing?, after: Listing) -> Bool {
  earlier?.status != :sold
    and after.status is :sold
    and state.portals.all().keys().any(portal => state.parked.has((portal, reference)))
}
