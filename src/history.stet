// What stays true as the data changes. `State.rules` proves it of every route, so a proof about an
// export can rely on it whatever happens between staging and the download. None of this runs.
import ./listing { Listing }
import ./state { State }

// Whether `later` keeps all that any number of changes after `earlier` have to keep.
pub spec fn follows(later: State, earlier: State) -> Bool {
  later.recalls >= earlier.recalls
    and if later.recalls == earlier.recalls { has_no_recall(later, earlier) }
    and later.edits >= earlier.edits
    and if later.edits == earlier.edits { has_no_edit(later, earlier) }
    and keeps_exports(later, earlier)
    and if is_valid(earlier) { is_valid(later) }
}

// So what holds across each change holds across them all.
pub proof fn changes_add_up(first: State, second: State, third: State) {
  claim follows(first, first)
  claim if follows(second, first) and follows(third, second) { follows(third, first) }
}

// Whether each property that was for sale still is, and each address that's hidden already was,
// in a listing with the same words.
spec fn has_no_recall(later: State, earlier: State) -> Bool {
  every reference: Text {
    (is_for_sale(later, reference) or not is_for_sale(earlier, reference))
      and if later.properties.row(reference) is some(now) and now.listing.address.is_hidden {
        earlier.properties.row(reference) is some(then)
          and reads_the_same(then.listing, now.listing)
      }
  }
}

// Whether each listing that was for sale is just as it was. Any other may have been deleted.
spec fn has_no_edit(later: State, earlier: State) -> Bool {
  every reference: Text {
    if is_for_sale(earlier, reference) {
      later.properties.row(reference)?.listing == earlier.properties.row(reference)?.listing
    }
  }
}

// Whether one change counts as an edit exactly if a listing that was already there is different,
// whatever its status.
pub spec fn counts_edits(after: State, before: State) -> Bool {
  (after.edits == before.edits) == every reference: Text {
    if before.properties.row(reference) is some(then)
        and after.properties.row(reference) is some(now) {
      then.listing == now.listing
    }
  }
}

pub spec fn is_for_sale(state: State, reference: Str) -> Bool {
  state.properties.row(reference) is some(property) and property.listing.status is :available
}

pub spec fn is_hidden(state: State, reference: Str) -> Bool {
  state.properties.row(reference) is some(property) and property.listing.address.is_hidden
}

spec fn reads_the_same(a: Listing, b: Listing) -> Bool {
  a.address == b.address and a.title == b.title and a.description == b.description
}

// Whether each portal's newest export is as it was, unless a newer one has been staged.
pub spec fn keeps_exports(later: State, earlier: State) -> Bool {
  every portal: Text, number: Int {
    if not is_superseded(later, portal, number) {
      not is_superseded(earlier, portal, number)
        and if is_newest(earlier, portal, number) { keeps_export(later, earlier, portal, number) }
    }
  }
}

pub spec fn is_superseded(state: State, portal: Str, number: Int) -> Bool {
  any newer: Int {
    newer > number and state.exports.row((portal, newer)) is not none
  }
}

// The number is 0 for a portal that has had no export.
pub spec fn is_newest(state: State, portal: Str, number: Int) -> Bool {
  (number == 0 or state.exports.row((portal, number)) is not none)
    and not is_superseded(state, portal, number)
}

// An export's entries can only be deleted, and its rows are fixed once it's downloaded.
spec fn keeps_export(later: State, earlier: State, portal: Str, number: Int) -> Bool {
  (before, after) = (earlier.exports.row((portal, number)), later.exports.row((portal, number)))
  after?.id == before?.id
    and after?.headings == before?.headings
    and after?.format == before?.format
    and after?.resends_rejected == before?.resends_rejected
    and after?.recalls == before?.recalls
    and after?.edits == before?.edits
    and every reference: Text {
      if later.entries.row((portal, reference)) is some(entry) {
        earlier.entries.row((portal, reference)) == entry
      }
    }
    and if is_downloaded(earlier, portal, number) {
      is_downloaded(later, portal, number) and every reference: Text {
        later.sent.row((portal, number, reference)) == earlier.sent.row((portal, number, reference))
      }
    }
}

pub spec fn is_downloaded(state: State, portal: Str, number: Int) -> Bool {
  state.exports.row((portal, number)) is some(batch) and batch.downloaded_at is not none
}

// Whether the tables agree with each other.
pub spec fn is_valid(state: State) -> Bool { has_no_orphans(state) and has_sent_on_record(state) }

pub proof fn new_state_is_valid() { claim is_valid(State {}) }

// Each delivery has its entry, and each entry its listing and its portal.
pub spec fn has_no_orphans(state: State) -> Bool {
  every portal: Text, reference: Text {
    if state.entries.row((portal, reference)) is none {
      state.deliveries.row((portal, reference)) is none
    } else {
      state.properties.row(reference) is not none and state.portals.row(portal) is not none
    }
  }
}

// Only a downloaded export has rows. Those of the newest are what its deliveries say was last sent.
pub spec fn has_sent_on_record(state: State) -> Bool {
  every portal: Text, number: Int, reference: Text {
    if state.sent.row((portal, number, reference)) is some(action) {
      is_downloaded(state, portal, number)
        and if not is_superseded(state, portal, number)
            and state.entries.row((portal, reference)) is some(entry) {
              (action is :withdraw) == (entry.content is :nothing)
                and state.deliveries.row((portal, reference)) is some(delivery)
                and delivery.content == entry.content
                and delivery.last_sent == number
            }
    }
  }
}
