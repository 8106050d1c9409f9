// The rules that every change to the stored data has to pass.
part of state

pub State is saved_state.Stored {
  keeps_members = true

  // Counting recalls and edits here means that no route can forget to.
  fn add_to_change(before: State, edit after: State, edit _tx: Tx) {
    staleness.count_changes(edit after, before)
  }

  fn rules(before: State, after: State, edit tx: Tx) {
    check_caller(before, after, edit tx)
    check_nothing_lost(before, after, edit tx)
    check_quotas(after, edit tx)

    // Only tests skip this, when they break a rule on purpose.
    if not tx.skips_proof {
      proved require history.follows(after, before)
      proved require history.counts_edits(after, before)
    }
  }
}

// Who may change each table.
fn check_caller(before: State, after: State, edit tx: Tx) {
  is_coordinator = tx.role >= coordinator_role

  only_own = changes_only_own_listings(before, after, tx.user_id)
  tx.guard_rule("an agent changes only their own listings", is_coordinator or only_own)

  portals_unchanged = after.portals.all_changes(before.portals, (_, _, _) => false)
  kept_portals =
    tx.keeps_rule("only a coordinator changes portals", is_coordinator or portals_unchanged)
  proved require kept_portals

  exports_unchanged = leaves_exports_alone(before, after)
  kept_exports =
    tx.keeps_rule("only a coordinator runs exports", is_coordinator or exports_unchanged)
  proved require kept_exports
}

// What has to be remembered, and for how long.
fn check_nothing_lost(before: State, after: State, edit tx: Tx) {
  kept_unaccepted = tx.keeps_rule(
    "an unaccepted row is kept for as long as its export",
    keeps_unaccepted_rows(before, after),
  )
  proved require kept_unaccepted

  kept_listings = tx.keeps_rule(
    "a listing is kept until it's withdrawn everywhere",
    keeps_advertised_listings(before, after),
  )
  proved require kept_listings

  kept_addresses = tx.keeps_rule(
    "a deleted listing's hidden address is kept until 5,000 more have been",
    keeps_deleted_addresses(before, after),
  )
  proved require kept_addresses

  tx.guard_rule(
    "a stale export stays stale",
    after.recalls >= before.recalls and after.edits >= before.edits,
  )
}

fn check_quotas(after: State, edit tx: Tx) {
  tx.guard_rule(
    "the portals are within their quota",
    after.portals.size() <= max_portals,
    message: "The agency has 50 portals, which is the most that it may.",
  )

  tx.guard_rule(
    "the listings are within their quota",
    after.properties.size() <= max_listings,
    message: "The agency has 5,000 listings, which is the most that it may.",
  )
}

fn changes_only_own_listings(before: State, after: State, agent: Str) -> Bool {
  after.properties.all_old_rows(before.properties, row => row.agent == agent)
    and after.properties.all_new_values(before.properties, row => row.agent, id => id == agent)
}

fn leaves_exports_alone(before: State, after: State) -> Bool {
  // A new table won't compile until it's listed here. Those with `_` have rules of their own.
  State {
    exports,
    entries,
    deliveries,
    sent,
    unaccepted,
    parked,
    properties: _,
    portals: _,
    recalls: _,
    edits: _,
    deleted_addresses: _,
    hidden_deletions: _,
  } = after

  exports.all_changes(before.exports, (_, _, _) => false)
    and entries.all_changes(before.entries, (_, _, _) => false)
    and deliveries.all_changes(before.deliveries, (_, _, _) => false)
    and sent.all_changes(before.sent, (_, _, _) => false)
    and unaccepted.all_changes(before.unaccepted, (_, _, _) => false)
    and parked.all_changes(before.parked, (_, _, _) => false)
}

fn keeps_unaccepted_rows(before: State, after: State) -> Bool {
  after.unaccepted.all_changes(before.unaccepted, ((portal, number, _), _, new_row) => {
    new_row is not none or not after.exports.has((portal, number))
  })
}

fn keeps_advertised_listings(before: State, after: State) -> Bool {
  no_withdrawal_lost = after.deliveries.all_changes(before.deliveries, (_, old_row, new_row) => {
    new_row is not none or action_due(old_row, :nothing) is none
  })

  no_advert_orphaned = after.properties.all_changes(before.properties, (reference, _, new_row) => {
    new_row is not none
      or after.portals.all().keys().all(portal => not after.deliveries.has((portal, reference)))
  })

  no_withdrawal_lost and no_advert_orphaned
}

fn keeps_deleted_addresses(before: State, after: State) -> Bool {
  no_address_lost = after.properties.all_changes(before.properties, (_, old_row, new_row) => {
    new_row is not none
      or old_row is not some(gone)
      or not gone.listing.address.is_hidden
      or (after.hidden_deletions == before.hidden_deletions + 1
        and after.deleted_addresses.get(after.hidden_deletions) == gone.listing.address)
  })

  only_oldest_forgotten = after.deleted_addresses.all_changes(
    before.deleted_addresses,
    (count, old_row, _) => old_row is none
      or count <= after.hidden_deletions - max_deleted_addresses,
  )

  no_address_lost and only_oldest_forgotten
}
