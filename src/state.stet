// The stored data, and the rules that every change to it has to pass.
import error
import server/saved_state { Tx }
import server/store
import ./advert { Translation }
import ./delivery { Action, action_due, Content, Delivery, Outcome }
import ./dialect { FileFormat }
import ./history
import ./listing { Address, Listing }
import ./portal { Portal }
import ./staleness

pub const coordinator_role = 1
pub const max_listings = 5_000
pub const max_portals = 50
pub const max_exports = 100  // for each portal
pub const max_deleted_addresses = 5_000

// A listing, and the id of the member who looks after it.
pub data Property { agent: Text, listing: Listing }

pub data Export {
  id: Text,  // Unlike its number, this isn't shared by another portal's, or reused after a restore.
  headings: List<Text>,
  recalls: Int,  // as State had it when the listings were translated
  staged_at: Moment,
  downloaded_at: Moment? = none,
  screen_version: Int = 0,  // as src/privacy.stet had it at staging
  edits: Int? = none,  // like `recalls`, or none from before layout 3 (src/old_data.stet)
  format: FileFormat = FileFormat {},  // as the portal had it at staging
  notes_unaccepted: Bool = false,  // It's been downloaded, and not first before layout 4.
  resends_rejected: Bool = true,  // as the portal had it at staging
}

pub Export is store.Row { notes_unaccepted as "keeps_refusals" }

// A listing as it was translated for a portal's newest export.
pub data Entry { translation: Translation, content: Content }

pub type State {
  pub properties: store.Table<Text, Property> = store.Table(),          // by reference
  pub portals: store.Table<Text, Portal> = store.Table(),               // by name
  pub exports: store.Table<(Text, Int), Export> = store.Table(),        // by portal and number
  pub entries: store.Table<(Text, Text), Entry> = store.Table(),        // by portal and reference
  pub deliveries: store.Table<(Text, Text), Delivery> = store.Table(),  // by portal and reference

  // The rows of each downloaded file, by portal, export number and reference.
  pub sent: store.Table<(Text, Int, Text), Action> = store.Table(),

  // Those of the rows that an upload has given a result other than `accepted`, with the last such.
  // That's each refusal, and also a withdrawal's `not_found`.
  pub unaccepted: store.Table<(Text, Int, Text), Outcome> = store.Table(),

  // The rows that each portal's last downloaded file left out as parked, by portal and reference.
  // A later response may change what would be parked, but not what was.
  pub parked: store.Table<(Text, Text), Action> = store.Table(),

  // Counts the changes after which no earlier export may be downloaded (src/staleness.stet).
  pub recalls: Int = 0,

  // Counts the changes to listings, after which no earlier export may have its first download.
  pub edits: Int = 0,

  // The last addresses that were hidden when their listings were deleted, which are still screened.
  // Each is keyed by the count of such deletions, up to its own.
  pub deleted_addresses: store.Table<Int, Address> = store.Table(),
  pub hidden_deletions: Int = 0,
}

pub State is store.Tables { unaccepted as "refusals" }

pub const database = saved_state.Database<State>.new()

// The number of the portal's newest export, or 0 if it has none.
pub fn State.newest_export(self, portal: Str) -> Int {
  claim history.is_newest(self, portal, result)

  match @exports.keys_in(:under(portal)).last() {
    some((_, number)) => number
    none => 0
  }
}

// The number of the portal's oldest export that's still kept, or 0 if it has none.
pub fn State.oldest_export(self, portal: Str) -> Int {
  claim every number: Int {
    if @exports.row((portal, number)) is not none { number >= result }
  }

  match @exports.keys_in(:under(portal)).first() {
    some((_, number)) => number
    none => 0
  }
}

// Fails unless this is the portal's newest export, which is the one that `entries` describes.
pub fn State.current_export(self, portal: Str, number: Int) -> Export {
  batch = error.found(@exports.get((portal, number)))
  if number != @newest_export(portal) {
    fail error.conflict("a newer export has been staged", code: "superseded")
  }

  batch
}

pub State is saved_state.Stored {
  keeps_members = true

  // Counting recalls and edits here means that no route can forget to.
  fn add_to_change(before: State, edit after: State, edit _tx: Tx) {
    staleness.count_changes(edit after, before)
  }

  fn rules(before: State, after: State, edit tx: Tx) {
    // A new table won't compile until it's listed here.
    State {
      properties,
      portals,
      exports,
      entries,
      deliveries,
      sent,
      unaccepted,
      parked,
      recalls,
      edits,
      deleted_addresses,
      hidden_deletions,
    } = after

    is_coordinator = tx.role >= coordinator_role

    only_own = properties.all_old_rows(before.properties, row => row.agent == tx.user_id)
      and properties.all_new_values(before.properties, row => row.agent, id => id == tx.user_id)
    tx.guard_rule("an agent changes only their own listings", is_coordinator or only_own)

    portals_unchanged = portals.all_changes(before.portals, (_, _, _) => false)
    kept_portals =
      tx.keeps_rule("only a coordinator changes portals", is_coordinator or portals_unchanged)
    proved require kept_portals

    exports_unchanged = exports.all_changes(before.exports, (_, _, _) => false)
      and entries.all_changes(before.entries, (_, _, _) => false)
      and deliveries.all_changes(before.deliveries, (_, _, _) => false)
      and sent.all_changes(before.sent, (_, _, _) => false)
      and unaccepted.all_changes(before.unaccepted, (_, _, _) => false)
      and parked.all_changes(before.parked, (_, _, _) => false)
    kept_exports =
      tx.keeps_rule("only a coordinator runs exports", is_coordinator or exports_unchanged)
    proved require kept_exports

    none_lost = unaccepted.all_changes(before.unaccepted, ((portal, number, _), _, new_row) => {
      new_row is not none or not exports.has((portal, number))
    })

    kept_unaccepted =
      tx.keeps_rule("an unaccepted row is kept for as long as its export", none_lost)
    proved require kept_unaccepted

    no_withdrawal_lost = deliveries.all_changes(before.deliveries, (_, old_row, new_row) => {
      new_row is not none or action_due(old_row, :nothing) is none
    })

    no_advert_orphaned = properties.all_changes(before.properties, (reference, _, new_row) => {
      new_row is not none
        or portals.all().keys().all(portal => not deliveries.has((portal, reference)))
    })

    kept_listings = tx.keeps_rule(
      "a listing is kept until it's withdrawn everywhere",
      no_withdrawal_lost and no_advert_orphaned,
    )
    proved require kept_listings

    no_address_lost = properties.all_changes(before.properties, (_, old_row, new_row) => {
      new_row is not none
        or old_row is not some(gone)
        or not gone.listing.address.is_hidden
        or (hidden_deletions == before.hidden_deletions + 1
          and deleted_addresses.get(hidden_deletions) == gone.listing.address)
    })

    only_oldest_forgotten = deleted_addresses.all_changes(
      before.deleted_addresses,
      (count, old_row, _) => {
        old_row is none or count <= hidden_deletions - max_deleted_addresses
      },
    )

    kept_addresses = tx.keeps_rule(
      "a deleted listing's hidden address is kept until 5,000 more have been",
      no_address_lost and only_oldest_forgotten,
    )
    proved require kept_addresses

    tx.guard_rule("a stale export stays stale", recalls >= before.recalls and edits >= before.edits)

    tx.guard_rule(
      "the portals are within their quota",
      portals.size() <= max_portals,
      message: "The agency has 50 portals, which is the most that it may.",
    )

    tx.guard_rule(
      "the listings are within their quota",
      properties.size() <= max_listings,
      message: "The agency has 5,000 listings, which is the most that it may.",
    )

    // Only tests skip this, when they break a rule on purpose.
    if not tx.skips_proof {
      proved require history.follows(after, before)
      proved require history.counts_edits(after, before)
    }
  }
}
