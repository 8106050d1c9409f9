// What stays true as the data changes. `State.rules` proves it of every route, so a proof about an
// export can rely on it whatever happens between staging and the download. None of this runs.
import ./listing { Listing }
import ./state { State }

// Whether `later` keeps all that any number of changes after `earlier` have to keep.
pub spec fn follows(later: State, earlier: State) -> Bool {
  later.recalls >= earlier.recalls
    and if later.recalls == earlier.recalls { has_no_recall(later, earlier) }
}

// So what holds across each change holds across them all.
pub proof fn changes_add_up(first: State, second: State, third: State) {
  claim follows(first, first)
  claim if follows(second, first) and follows(third, second) { follows(third, first) }
}

// Whether each property that was for sale still is, and each address that's hidden already was,
// in a listing with the same words.
spec fn has_no_recall(later: State, earlier: State) -> Bool {
  every reference: Text {
    (is_for_sale(later, reference) or not is_for_sale(earlier, reference))
      and if later.properties.row(reference) is some(now) and now.listing.address.is_hidden {
        earlier.properties.row(reference) is some(then)
          and reads_the_same(then.listing, now.listing)
      }
  }
}

pub spec fn is_for_sale(state: State, reference: Str) -> Bool {
  state.properties.row(reference) is some(property) and property.listing.status is :available
}

spec fn reads_the_same(a: Listing, b: Listing) -> Bool {
  a.address == b.address and a.title == b.title and a.description == b.description
}
