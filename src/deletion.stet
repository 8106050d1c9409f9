// Deletes a listing, once no portal can still be showing it.
import error
import ./delivery { action_due, is_settled }
import ./history
import ./state { max_deleted_addresses, State }

// Forgets a listing, apart from a hidden address, unless it's for sale or a portal may still be
// showing it.
pub fn remove_listing(edit state: State, reference: Str) {
  claim if succeeds {
    every portal: Text, other: Text {
      if other == reference and state.portals.row(portal) is not none {
        is_forgotten(state, old state, portal, other)
      } else {
        is_kept(state, old state, portal, other)
      }
    }
  }

  claim if succeeds {
    state.properties.differs_only_at(old state.properties, reference)
      and state.properties.row(reference) is none
      and not history.is_for_sale(old state, reference)
  }

  listing = error.found(state.properties.get(reference)).listing
  if listing.status is :available {
    fail error.conflict("the property is still for sale", code: "available")
  }

  names = state.portals.all().keys()
  for done, portal in names {
    invariant every name: Text, other: Text {
      if other == reference and names[..done].has(name) {
        is_forgotten(state, old state, name, other)
      } else {
        is_kept(state, old state, name, other)
      }
    }

    if action_due(state.deliveries.get((portal, reference)), :nothing) is not none {
      fail error.conflict("a portal hasn't acknowledged its withdrawal", code: "not_withdrawn")
    }

    state.deliveries.remove((portal, reference))
    state.entries.remove((portal, reference))
  }

  if listing.address.is_hidden {
    state.hidden_deletions += 1
    state.deleted_addresses.insert(state.hidden_deletions, listing.address)
    state.deleted_addresses.remove(state.hidden_deletions - max_deleted_addresses)
  }

  state.properties.remove(reference)
}

spec fn is_forgotten(after: State, before: State, portal: Str, reference: Str) -> Bool {
  key = (portal, reference)
  is_settled(before.deliveries.row(key), :nothing)
    and after.deliveries.row(key) is none
    and after.entries.row(key) is none
}

spec fn is_kept(after: State, before: State, portal: Str, reference: Str) -> Bool {
  key = (portal, reference)
  after.deliveries.row(key) == before.deliveries.row(key)
    and after.entries.row(key) == before.entries.row(key)
}
