// These tests break each rule in `State.rules` on purpose. The routes never do, so nothing else
// would notice if a rule were weakened.
import ./deletion
import ./delivery { after_sending }
import ./samples { cottage, homefind }
import ./steps { put_listing }

// Whether the rules let `user` make this edit, when Ann's listing "a" has been sent to the portal
// "0", which refused it. Cora is a coordinator.
fn is_allowed(user: Str, make_edit: fn(edit State)) -> Bool {
  var before = State {}
  put_listing(edit before, "a", cottage(), "ann")
  before.portals.put("0", homefind())
  before.deliveries.put(("0", "a"), after_sending(none, :advert([0; 32]), 1))
  before.exports.put(("0", 1), Export {
    id: "x",
    headings: [],
    recalls: 0,
    staged_at: Moment.epoch(),
  })

  before.unaccepted.put(("0", 1, "a"), :rejected)
  role = if user == "cora" { coordinator_role } else { 0 }
  var after = copy before, tx = saved_state.fake_tx(user, Moment.epoch(), role)
  make_edit(edit after)
  saved_state.run_rules(before, after, edit tx)
  tx.broken_rule is none
}

test "an agent changes only their own listings" {
  expect is_allowed("ann", state => put_listing(edit state, "b", cottage(), "ann"))
  expect is_allowed("cora", state => put_listing(edit state, "a", cottage(), "bo"))
  expect not is_allowed("bo", state => put_listing(edit state, "a", cottage(), "bo"))
  expect not is_allowed("bo", state => put_listing(edit state, "b", cottage(), "ann"))
}

test "the listings are within their quota" {
  expect is_allowed(
    "ann",
    state => for i in 1..5_000 { put_listing(edit state, "{i}", cottage(), "ann") },
  )
  expect not is_allowed(
    "ann",
    state => for i in 0..5_000 { put_listing(edit state, "{i}", cottage(), "ann") },
  )
}

test "only a coordinator changes portals, up to their quota" {
  expect not is_allowed("ann", state => state.portals.put("homefind", homefind()))
  expect is_allowed("cora", state => for i in 0..50 { state.portals.put("{i}", homefind()) })
  expect not is_allowed("cora", state => for i in 0..51 { state.portals.put("{i}", homefind()) })
}

test "only a coordinator runs exports" {
  batch = Export { id: "x", headings: [], recalls: 0, staged_at: Moment.epoch() }
  entry = Entry { translation: :not_for_sale, content: :nothing }
  user = each("ann", "cora")
  expect is_allowed(user, state => state.exports.put(("p", 1), batch)) == (user == "cora")
  expect is_allowed(user, state => state.entries.put(("p", "a"), entry)) == (user == "cora")
  expect is_allowed(user, state => state.sent.put(("p", 1, "a"), :add)) == (user == "cora")
  expect is_allowed(user, state => state.unaccepted.put(("p", 1, "a"), :rejected))
    == (user == "cora")
  expect is_allowed(user, state => state.parked.put(("p", "a"), :add)) == (user == "cora")

  delivery = after_sending(none, :advert([0; 32]), 1)
  expect is_allowed(user, state => state.deliveries.put(("p", "a"), delivery)) == (user == "cora")
}

test "an unaccepted row is kept for as long as its export" {
  expect not is_allowed("cora", state => state.unaccepted.remove(("0", 1, "a")))
  expect is_allowed("cora", state => {
    state.exports.remove(("0", 1))
    state.unaccepted.remove(("0", 1, "a"))
  })
}

test "a stale export stays stale" {
  expect not is_allowed("cora", state => state.recalls -= 1)
  expect not is_allowed("cora", state => state.edits -= 1)
}

test "a listing is kept until it's withdrawn everywhere" {
  expect not is_allowed("cora", state => state.properties.remove("a"))
  expect not is_allowed("cora", state => state.deliveries.remove(("0", "a")))
}

// Whether the rules let a coordinator make this edit, when the sold listing "a" has a hidden
// address, and another was the first to be deleted with one.
fn is_allowed_of_hidden(make_edit: fn(edit State)) -> Bool {
  var before = State { hidden_deletions: 1 }, listing = Listing { ..cottage(), status: :sold }
  listing.address.is_hidden = true
  before.properties.put("a", Property { agent: "ann", listing })
  before.deleted_addresses.put(1, listing.address)
  var after = copy before, tx = saved_state.fake_tx("cora", Moment.epoch(), coordinator_role)
  make_edit(edit after)
  saved_state.run_rules(before, after, edit tx)
  tx.broken_rule is none
}

test "a deleted listing's hidden address is kept until 5,000 more have been" {
  expect is_allowed_of_hidden(state => deletion.remove_listing(edit state, "a") catch _ {
    panic("it's sold")
  })

  expect not is_allowed_of_hidden(state => state.properties.remove("a"))
  expect not is_allowed_of_hidden(state => state.deleted_addresses.remove(1))
  expect not is_allowed_of_hidden(state => state.deleted_addresses.put(1, cottage().address))
}
