// Stages an export, by translating every listing for one portal.
//
// Staging doesn't choose the file's rows. Those are worked out from the translations and the
// deliveries, so a response that comes between staging and the download still counts.
import error
import json
import sha256
import ./advert { fits, gives_fields, hides_street, is_screened, Translation }
import ./delivery { Content, ExportNumber }
import ./dialect { FileFormat }
import ./history
import ./listing { Address, Listing }
import ./portal { Portal }
import ./privacy { screen_version }
import ./privacy/hidden_addresses { HiddenAddresses }
import ./state { Entry, Export, max_exports, State }

// Translating takes too long to hold up other writers for, so it's done before the change.
pub data Draft {
  portal: Text,
  number: ExportNumber,
  headings: List<Text>,
  format: FileFormat,
  resends_rejected: Bool,
  recalls: Int,
  edits: Int,
  entries: Map<Text, Entry>,  // by reference
}

// A listing that's held is taken down too, since its old advert may have an old price, or an
// address that has since been hidden.
fn content_of(translation: Translation, headings: List<Text>) -> Content {
  claim (result is :advert(_)) == (translation is :advert(_))

  match translation {
    :advert(advert) => :advert(sha256.sha256(json.encode(headings + advert.cells)))
    :held(_) | :not_for_sale => :nothing
  }
}

fn addresses(state: State) -> List<Address> {
  claim every reference: Text {
    if state.properties.row(reference) is some(property) { result.has(property.listing.address) }
  }

  claim every count: Int {
    if state.deleted_addresses.row(count) is some(address) { result.has(address) }
  }

  state.properties.all().map(row => row.value().listing.address)
    + state.deleted_addresses.all().values()
}

pub fn hidden_addresses(state: State) -> HiddenAddresses {
  // No listing's address is left out of the screen, even once it's sold.
  claim every reference: Text {
    if state.properties.row(reference) is some(property) { result.knows(property.listing.address) }
  }

  // Nor is one that was kept when its listing was deleted.
  claim every count: Int {
    if state.deleted_addresses.row(count) is some(address) { result.knows(address) }
  }

  HiddenAddresses(addresses(state))
}

// Whether the portal may be given this entry for the listing, as the agency's data is in `state`.
spec fn is_safe(entry: Entry, listing: Listing, vocabulary: Portal, state: State) -> Bool {
  match entry.translation {
    :advert(advert) => entry.content is :advert(_)
      and listing.status is :available
      and fits(advert.cells, vocabulary)
      and gives_fields(advert.cells, listing, vocabulary)
      and is_screened(advert.cells, listing.address, hidden_addresses(state))
      and hides_street(advert.cells, listing.address)
    :held(_) | :not_for_sale => entry.content is :nothing
  }
}

pub fn draft(state: State, portal: Str) -> Draft {
  // No portal is to show a property that's sold or off the market.
  claim if succeeds {
    every reference: Text {
      if state.properties.row(reference) is some(property)
          and property.listing.status is not :available {
        result.entries.get(reference) is some(entry) and entry.content is :nothing
      }
    }
  }

  claim succeeds == (state.portals.row(portal) is not none)
  claim if succeeds {
    result.portal == portal and result.recalls == state.recalls and result.edits == state.edits
  }

  claim if succeeds { history.is_newest(state, portal, result.number - 1) }
  claim if succeeds and state.portals.row(portal) is some(vocabulary) {
    result.format == vocabulary.file_format()
      and result.resends_rejected == vocabulary.resends_rejected
  }

  // It has an entry for each listing and for nothing else, and each advert passed the screen.
  claim if succeeds and state.portals.row(portal) is some(vocabulary) {
    every reference: Text {
      match state.properties.row(reference) {
        some(property) => result.entries.get(reference) is some(entry)
          and is_safe(entry, property.listing, vocabulary, state)
        none => not result.entries.has(reference)
      }
    }
  }

  vocabulary = error.found(state.portals.get(portal))
  headings = vocabulary.columns.map(column => Text(column.heading))
  hidden = hidden_addresses(state)
  var entries = Map<Text, Entry>()
  for row in state.properties.all() {
    invariant every reference, entry in entries {
      state.properties.row(reference) is some(property)
        and is_safe(entry, property.listing, vocabulary, state)
    }

    translation = advert.translate(row.value().listing, vocabulary, hidden)
    entries[row.key()] = Entry { content: content_of(translation, headings), translation }
  }

  Draft {
    portal,
    number: state.newest_export(portal) + 1,
    headings,
    format: vocabulary.file_format(),
    resends_rejected: vocabulary.resends_rejected,
    recalls: state.recalls,
    edits: state.edits,
    entries,
  }
}

// Makes room for the export after `previous`.
fn forget_exports(edit state: State, portal: Str, previous: Int) {
  claim every name: Text, number: Int {
    state.exports.row((name, number)) == (old state).exports.row((name, number))
      or (name == portal and state.exports.row((name, number)) is none)
  }

  // An export's rows go with it, and only then.
  claim every name: Text, number: Int, reference: Text {
    key = (name, number, reference)
    if name == portal and state.exports.row((name, number)) is none {
      state.sent.row(key) is none
        or (state.sent.row(key) == (old state).sent.row(key)
          and not history.is_downloaded(old state, name, number))
    } else {
      state.sent.row(key) == (old state).sent.row(key)
    }
  }

  claim keeps_unaccepted(state, old state)

  // An export that was never downloaded can't be answered.
  if state.exports.get((portal, previous)) is some(replaced) and replaced.downloaded_at is none {
    state.exports.remove((portal, previous))
  }

  // The oldest is forgotten. Whatever it failed to deliver has been sent again, or is parked.
  if state.exports.count_under(portal) >= max_exports {
    oldest = state.exports.all().under(portal).limit(1).keys()[0]
    state.exports.remove(oldest)
    _ = state.sent.remove_range(:under(oldest))
    _ = state.unaccepted.remove_range(:under(oldest))
  }
}

// Whether the only unaccepted rows to have gone are those of exports that are gone too.
spec fn keeps_unaccepted(later: State, earlier: State) -> Bool {
  every portal: Text, number: Int, reference: Text {
    key = (portal, number, reference)
    later.unaccepted.row(key) == earlier.unaccepted.row(key)
      or (later.exports.row((portal, number)) is none
        and earlier.exports.row((portal, number)) is not none)
  }
}

fn save_entries(edit state: State, draft: Draft) {
  claim every name: Text, reference: Text {
    state.entries.row((name, reference))
      == if name == draft.portal {
        saved_entry(old state, draft, reference)
      } else {
        (old state).entries.row((name, reference))
      }
  }

  for reference, entry in draft.entries {
    invariant every name: Text, other: Text {
      state.entries.row((name, other))
        == if name == draft.portal and not _rest.has(other) {
          saved_entry(old state, draft, other)
        } else {
          (old state).entries.row((name, other))
        }
    }

    if not state.properties.has(reference) { continue }  // It was deleted after the draft was made.

    // Most listings are as they were in the last export, and aren't written again.
    if state.entries.get((draft.portal, reference)) != some(entry) {
      state.entries.put((draft.portal, reference), entry)
    }
  }
}

spec fn saved_entry(state: State, draft: Draft, reference: Str) -> Entry? {
  if state.properties.row(reference) is not none and draft.entries.get(reference) is some(entry) {
    entry
  } else {
    state.entries.row((draft.portal, reference))
  }
}

// Makes the draft its portal's newest export.
pub fn save(edit state: State, draft: Draft, id: Str, now: Moment) -> Export {
  // It keeps the draft's counts, so a recall or an edit during staging makes it stale.
  claim if succeeds {
    history.is_newest(old state, draft.portal, draft.number - 1)
      and history.is_newest(state, draft.portal, draft.number)
      and state.exports.row((draft.portal, draft.number)) == result
      and result.recalls == draft.recalls
      and result.edits == draft.edits
      and result.format == draft.format
      and result.resends_rejected == draft.resends_rejected
      and result.downloaded_at is none
  }

  // Each listing that's still there gets the draft's entry.
  claim identical(state.properties, old state.properties)
  claim if succeeds {
    every reference: Text {
      state.entries.row((draft.portal, reference)) == saved_entry(old state, draft, reference)
    }
  }

  // It's only refused if another export got there first.
  claim succeeds == ((old state).newest_export(draft.portal) == draft.number - 1)

  // `State.rules` needs these of every change.
  claim if succeeds { history.keeps_exports(state, old state) }
  claim if succeeds { keeps_unaccepted(state, old state) }
  claim if succeeds and history.has_no_orphans(old state) { history.has_no_orphans(state) }
  claim if succeeds and history.has_sent_on_record(old state) { history.has_sent_on_record(state) }

  portal = draft.portal
  if not state.portals.has(portal) { panic("portals are never deleted") }
  previous = state.newest_export(portal)
  if previous + 1 != draft.number {
    fail error.conflict("another export was staged at the same time", code: "superseded")
  }

  forget_exports(edit state, portal, previous)
  save_entries(edit state, draft)
  staged = Export {
    id,
    headings: draft.headings,
    format: draft.format,
    resends_rejected: draft.resends_rejected,
    recalls: draft.recalls,
    edits: draft.edits,
    staged_at: now,
    screen_version,
  }

  state.exports.insert((portal, draft.number), staged)
  staged
}
