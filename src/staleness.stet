// Decides when an export is stale, so that it has to be staged again.
import error
import ./listing { Listing }
import ./old_data
import ./state { Export, State }

pub type Reason = overtaken | underscreened | missed_edit

// Why the portal's newest export is stale, if it is. For old data this takes as long as staging, so
// it can't be asked inside a change.
pub fn reason(state: State, portal: Str, batch: Export) -> Reason? {
  if is_overtaken(state, batch) { return :overtaken }
  if old_data.is_underscreened(state, portal, batch) { return :underscreened }
  if old_data.misses_uncounted_edit(state, portal, batch) { return :missed_edit }
  none
}

// What a download is refused with.
pub fn Reason.conflict(self) -> error.Error {
  match self {
    :overtaken =>
      error.conflict("the listings have changed since, so stage another export", code: "stale")
    :underscreened =>
      error.conflict("it gives a hidden address, so stage another export", code: "stale")
    :missed_edit =>
      error.conflict("its adverts are out of date, so stage another export", code: "stale")
  }
}

// Whether a change that stops this export has been counted since it was drafted. One from before
// layout 3 was drafted before any edit was counted.
pub fn is_overtaken(state: State, batch: Export) -> Bool {
  batch.recalls != state.recalls
    or (batch.downloaded_at is none and (batch.edits else 0) != state.edits)
}

// Ends a change that began at `before`. A recall stops every export, and an edit stops those that
// haven't been downloaded.
pub fn count_changes(edit state: State, before: State) {
  has_recall = any_saved_listing(state, before, (_, earlier, now) => is_recall(earlier, now))
  has_parked_sale = any_saved_listing(state, before, (reference, earlier, now) => {
    old_data.sells_parked(state, reference, earlier, now)
  })

  has_edit =
    any_saved_listing(state, before, (_, earlier, now) => earlier is some(then) and then != now)
  if has_recall or has_parked_sale { state.recalls += 1 }
  if has_edit { state.edits += 1 }
}

// Whether any listing that's been added or changed since `before` passes `matches`, which is given
// its reference, what it was and what it is.
fn any_saved_listing(
  state: State,
  before: State,
  matches: fn(Str, Listing?, Listing) -> Bool,
) -> Bool {
  not state.properties.all_changes(before.properties, (reference, old_row, new_row) => {
    new_row is not some(now) or not matches(reference, old_row?.listing, now.listing)
  })
}

// Whether this change stops even an export that's been downloaded, because that may advertise a
// property that's gone, or give an address that's hidden. That includes rewording a listing whose
// address is hidden, since its agent may have seen a hint that the screen missed.
fn is_recall(earlier: Listing?, after: Listing) -> Bool {
  before = earlier else return after.address.is_hidden  // Another listing may give its address.
  if before.status is :available and after.status is not :available { return true }
  is_reworded = before.title != after.title or before.description != after.description
  after.address.is_hidden and (before.address != after.address or is_reworded)
}
