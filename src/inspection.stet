// Shows what a portal's newest export makes of each listing.
import json { Json }
import server/http { SignedIn }
import server/store { Page }
import ./access
import ./advert { DroppedSentence, Problem }
import ./delivery { Action, action_due, Refusal }
import ./paging { Paging }
import ./parking
import ./state { Entry, Export, State }

pub data Inspected is Json {
  reference: Text,
  action: Action?,     // none if the file has no row for this listing
  is_delivered: Bool,  // The portal has acknowledged what this export would have it show.
  is_parked: Bool,     // Its row is left out because it was rejected, and is still undelivered.
  rejection: Refusal?,
  fields: Map<Text, Text>? = none,  // by heading
  matched_category: Text? = none,
  dropped: List<DroppedSentence> = [],
  problems: List<Problem> = [],
}

// Returns none for another agent's listing, and for one that isn't for sale and that the portal
// needn't be told about.
fn inspect(
  state: State,
  caller: SignedIn<Text>,
  portal: Str,
  number: Int,
  batch: Export,
  reference: Str,
  entry: Entry,
) -> Inspected? {
  claim if result is some(inspected) { access.may_see(caller, state, inspected.reference) }

  property = state.properties.get(reference) else panic("each entry has its listing")
  if not access.looks_after(caller, property) { return none }

  delivery = state.deliveries.get((portal, reference))
  due = action_due(delivery, entry.content)
  is_parked = if batch.downloaded_at is none {
    parking.parks(state, portal, batch, reference, entry)
  } else {
    state.parked.has((portal, reference)) and due is not none
  }

  action: Action? = if is_parked {
    none
  } else if batch.downloaded_at is none {
    due
  } else {
    state.sent.get((portal, number, reference))
  }

  var inspected = Inspected {
    reference,
    action,
    is_delivered: due is none and delivery is not none,
    is_parked,
    rejection: delivery?.refusal(),
  }

  match entry.translation {
    :advert(advert) => {
      var fields = Map<Text, Text>()
      for at, heading in batch.headings { fields[heading] = advert.cells[at] }
      inspected.fields = fields
      inspected.matched_category = advert.matched_category
      inspected.dropped = advert.dropped
    }
    :held(problems) => inspected.problems = problems
    :not_for_sale => if action is none and not is_parked { return none }
  }

  inspected
}

// A page of the listings that the caller looks after.
pub fn page(
  state: State,
  caller: SignedIn<Text>,
  portal: Str,
  number: Int,
  paging: Paging,
) -> Page<Inspected> {
  claim if succeeds {
    every item in result.items { access.may_see(caller, state, item.reference) }
  }

  batch = state.current_export(portal, number)
  state.entries.all().under(portal).page(paging.from, paging.limit, ((_, reference), entry) => {
    inspect(state, caller, portal, number, batch, reference, entry)
  })
}
