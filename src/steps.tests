// The steps of an export, for tests that work on a State and need no server. The portal is
// homefind, and the listing is "a" unless another is named.
import ./delivery { Action }
import ./download
import ./listing { Listing }
import ./portal { Portal }
import ./response
import ./samples { cottage, homefind }
import ./staging
import ./state { Export, Property, State }

pub fn agency() -> State {
  var state = State {}
  state.portals.put("homefind", homefind())
  put_listing(edit state, "a", cottage())
  state
}

// An agency whose portal parks rejected rows, and was sent `empty_files` before it had "a".
pub fn parking_agency(empty_files: Int = 0) -> State {
  var state = State {}
  state.portals.put("homefind", Portal { ..homefind(), resends_rejected: false })
  for _ in 0..empty_files { _ = send(edit state) }
  put_listing(edit state, "a", cottage())
  state
}

pub fn put_listing(edit state: State, reference: Str, listing: Listing, agent: Str = "ann") {
  state.properties.put(reference, Property { agent, listing })
}

pub fn hide_address(edit state: State) {
  expect state.properties.update("a", property => { property.listing.address.is_hidden = true })
}

pub fn stage(edit state: State) -> Export {
  staging.save(edit state, staging.draft(state, "homefind"), "id", Moment.epoch())
}

// Downloads the newest export, and returns the action that it has for "a".
pub fn download_newest(edit state: State) -> Action? {
  number = state.newest_export("homefind")
  download.mark_sent(edit state, "homefind", number, Moment.epoch())
  state.sent.get(("homefind", number, "a"))
}

// Stages an export, and downloads it.
pub fn send(edit state: State) -> Action? {
  _ = stage(edit state)
  download_newest(edit state)
}

// Gives this result to the row that the newest export has for "a".
pub fn answer(edit state: State, result: Str) {
  upload = response.parse("export,reference,result\nid,a,{result}", homefind().response_format())
  _ = response.record(edit state, "homefind", state.newest_export("homefind"), upload)
}

pub fn send_and_reject(edit state: State) {
  expect send(edit state) is not none
  answer(edit state, "rejected")
}
