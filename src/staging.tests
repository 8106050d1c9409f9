import ./samples { cottage, homefind }
import ./state { Property }

test "a draft can't replace an export that was staged after it" {
  var state = State {}
  state.portals.put("homefind", homefind())
  state.properties.put("a", Property { agent: "ann", listing: cottage() })
  slow = draft(state, "homefind")
  quick = draft(state, "homefind")
  _ = save(edit state, quick, "quick", Moment.epoch())
  expect save(edit state, slow, "slow", Moment.epoch()) fails error.Error { status: 409, .. }
}
