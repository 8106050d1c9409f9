// Decides which rejected rows are left out of the files of a portal that doesn't resend them.
import ./old_data
import ./state { Entry, Export, State }

// Whether this export's first download would leave out the listing's row. However often the portal
// rejects it, a row goes out if it takes down an advert, or may take down a hidden address.
pub fn parks(state: State, portal: Str, batch: Export, reference: Str, entry: Entry) -> Bool {
  if batch.resends_rejected or entry.content is :nothing { return false }
  delivery = state.deliveries.get((portal, reference)) else return false
  if not delivery.is_rejected(entry.content) { return false }

  is_hidden = state.properties.get(reference)?.listing.address.is_hidden == true
  if not is_hidden and not entry.translation.is_redacted() { return true }

  was_sent_other = delivery.was_sent_other
    else old_data.may_have_sent_before(state, portal, reference, delivery.since)
  not was_sent_other
}
