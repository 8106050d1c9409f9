// The stored data, and the rules that every change to it has to pass.
import server/saved_state { Tx }
import server/store
import ./listing { Listing }
import ./portal { Portal }

pub const coordinator_role = 1
pub const max_listings = 5_000
pub const max_portals = 50

// A listing, and the id of the member who looks after it.
pub data Property { agent: Text, listing: Listing }

pub type State {
  pub properties: store.Table<Text, Property> = store.Table(),  // by reference
  pub portals: store.Table<Text, Portal> = store.Table(),       // by name
}

pub State is store.Tables

pub const database = saved_state.Database<State>.new()

pub State is saved_state.Stored {
  keeps_members = true

  fn rules(before: State, after: State, edit tx: Tx) {
    // A new table won't compile until it's listed here.
    State { properties, portals } = after
    is_coordinator = tx.role >= coordinator_role

    only_own = properties.all_old_rows(before.properties, row => row.agent == tx.user_id)
      and properties.all_new_values(before.properties, row => row.agent, id => id == tx.user_id)
    tx.guard_rule("an agent changes only their own listings", is_coordinator or only_own)

    portals_unchanged = portals.all_changes(before.portals, (_, _, _) => false)
    tx.guard_rule("only a coordinator changes portals", is_coordinator or portals_unchanged)

    tx.guard_rule(
      "the portals are within their quota",
      portals.size() <= max_portals,
      message: "The agency has 50 portals, which is the most that it may.",
    )

    tx.guard_rule(
      "the listings are within their quota",
      properties.size() <= max_listings,
      message: "The agency has 5,000 listings, which is the most that it may.",
    )
  }
}
