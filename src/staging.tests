import ./download
import ./samples { cottage, homefind }
import ./state { Property }

fn agency() -> State {
  var state = State {}
  state.portals.put("homefind", homefind())
  state.properties.put("a", Property { agent: "ann", listing: cottage() })
  state
}

test "a draft can't replace an export that was staged after it" {
  var state = agency()
  slow = draft(state, "homefind")
  quick = draft(state, "homefind")
  _ = save(edit state, quick, "quick", Moment.epoch())
  expect save(edit state, slow, "slow", Moment.epoch()) fails error.Error { status: 409, .. }
}

test "a listing that's deleted during staging leaves no entry" {
  var state = agency()
  expect state.properties.update("a", property => { property.listing.status = :sold })
  early = draft(state, "homefind")
  state.remove_listing("a")
  _ = save(edit state, early, "id", Moment.epoch())
  expect state.entries.size() == 0
}

test "a portal's newest 100 exports are kept" {
  var state = agency()
  for number in 1..=101 {
    next = draft(state, "homefind")
    _ = save(edit state, next, "id", Moment.epoch())
    download.mark_sent(edit state, "homefind", number, Moment.epoch())
  }

  expect state.exports.size() == 100 and not state.exports.has(("homefind", 1))
  expect state.sent.size() == 100 and state.sent.get(("homefind", 101, "a")) == :add
}
