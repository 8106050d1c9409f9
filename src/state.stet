// The stored data.
part rules

import error
import server/saved_state { Tx }
import server/store
import ./advert { Translation }
import ./delivery { Action, action_due, Content, Delivery, Outcome }
import ./dialect { FileFormat }
import ./history
import ./listing { Address, Listing }
import ./portal { Portal }
import ./staleness

pub const coordinator_role = 1
pub const max_listings = 5_000
pub const max_portals = 50
pub const max_exports = 100  // for each portal
pub const max_deleted_addresses = 5_000

// A listing, and the id of the member who looks after it.
pub data Property { agent: Text, listing: Listing }

pub data Export {
  id: Text,  // Unlike its number, this isn't shared by another portal's, or reused after a restore.
  headings: List<Text>,
  recalls: Int,  // as State had it when the listings were translated
  staged_at: Moment,
  downloaded_at: Moment? = none,
  screen_version: Int = 0,  // as src/privacy.stet had it at staging
  edits: Int? = none,  // like `recalls`, or none from before layout 3 (src/old_data.stet)
  format: FileFormat = FileFormat {},  // as the portal had it at staging
  notes_unaccepted: Bool = false,  // It's been downloaded, and not first before layout 4.
  resends_rejected: Bool = true,  // as the portal had it at staging
}

pub Export is store.Row { notes_unaccepted as "keeps_refusals" }

// A listing as it was translated for a portal's newest export.
pub data Entry { translation: Translation, content: Content }

pub type State {
  pub properties: store.Table<Text, Property> = store.Table(),          // by reference
  pub portals: store.Table<Text, Portal> = store.Table(),               // by name
  pub exports: store.Table<(Text, Int), Export> = store.Table(),        // by portal and number
  pub entries: store.Table<(Text, Text), Entry> = store.Table(),        // by portal and reference
  pub deliveries: store.Table<(Text, Text), Delivery> = store.Table(),  // by portal and reference

  // The rows of each downloaded file, by portal, export number and reference.
  pub sent: store.Table<(Text, Int, Text), Action> = store.Table(),

  // Those of the rows that an upload has given a result other than `accepted`, with the last such.
  // That's each refusal, and also a withdrawal's `not_found`.
  pub unaccepted: store.Table<(Text, Int, Text), Outcome> = store.Table(),

  // The rows that each portal's last downloaded file left out as parked, by portal and reference.
  // A later response may change what would be parked, but not what was.
  pub parked: store.Table<(Text, Text), Action> = store.Table(),

  // Counts the changes after which no earlier export may be downloaded (src/staleness.stet).
  pub recalls: Int = 0,

  // Counts the changes to listings, after which no earlier export may have its first download.
  pub edits: Int = 0,

  // The last addresses that were hidden when their listings were deleted, which are still screened.
  // Each is keyed by the count of such deletions, up to its own.
  pub deleted_addresses: store.Table<Int, Address> = store.Table(),
  pub hidden_deletions: Int = 0,
}

pub State is store.Tables { unaccepted as "refusals" }

pub const database = saved_state.Database<State>.new()

// The number of the portal's newest export, or 0 if it has none.
pub fn State.newest_export(self, portal: Str) -> Int {
  claim history.is_newest(self, portal, result)

  match @exports.keys_in(:under(portal)).last() {
    some((_, number)) => number
    none => 0
  }
}

// The number of the portal's oldest export that's still kept, or 0 if it has none.
pub fn State.oldest_export(self, portal: Str) -> Int {
  claim every number: Int {
    if @exports.row((portal, number)) is not none { number >= result }
  }

  match @exports.keys_in(:under(portal)).first() {
    some((_, number)) => number
    none => 0
  }
}

// Fails unless this is the portal's newest export, which is the one that `entries` describes.
pub fn State.current_export(self, portal: Str, number: Int) -> Export {
  batch = error.found(@exports.get((portal, number)))
  if number != @newest_export(portal) {
    fail error.conflict("a newer export has been staged", code: "superseded")
  }

  batch
}
