import error
import ./delivery { Action, as_in_layout_5 }
import ./download
import ./listing { Sentence }
import ./response
import ./samples { cottage }
import ./staleness
import ./steps {
  agency, answer, download_newest, hide_address, parking_agency, put_listing, send, send_and_reject,
  stage,
}

// An agency whose first export was staged by a screen that let any address of several parts out.
fn agency_of_layout_1(title: Str, sentence: Str) -> State {
  var state = agency(), listing = cottage()
  listing.title = title
  listing.description = [Sentence { text: sentence, is_optional: true }]
  listing.address.street = "Quay Side"
  listing.address.is_hidden = true
  put_listing(edit state, "a", listing)
  batch = stage(edit state)
  state.exports.put(("homefind", 1), Export { ..batch, screen_version: 0 })

  listing.address.street = "Flat 3, Elm Street"
  put_listing(edit state, "a", listing)
  state
}

test "an export that passed an older screen is refused only if it gives a hidden address" {
  expect download.check_fresh(agency_of_layout_1("A home", "Cosy."), "homefind", 1) succeeds
  expect download.check_fresh(
    agency_of_layout_1("A home", "At 12 Elm."),
    "homefind",
    1,
  ) fails error.Error { status: 409, .. }
}

test "an advert that went out with a hidden address is changed or withdrawn by the next export" {
  (title, sentence, action) =
    each(("A home", "At 12 Elm.", Action.change), ("At 12 Elm", "Cosy.", Action.withdraw))
  var state = agency_of_layout_1(title, sentence)
  _ = download_newest(edit state)
  answer(edit state, "accepted")

  expect stage(edit state).screen_version == screen_version
  expect download_newest(edit state) == action
  expect not download.file(state, "homefind", 2).contains("Elm")
}

test "an export from before edits were counted is refused only if it misses one" {
  var state = agency()
  batch = stage(edit state)
  state.exports.put(("homefind", 1), Export { ..batch, edits: none })
  put_listing(edit state, "b", cottage())
  expect download.check_fresh(state, "homefind", 1) succeeds

  is_downloaded = each(false, true)
  if is_downloaded { _ = download_newest(edit state) }

  // The correction is only counted if it's made from layout 3 on.
  before = copy state
  expect state.properties.update("a", property => { property.listing.price = 1 })
  if each(false, true) { staleness.count_changes(edit state, before) }
  if is_downloaded {
    expect download.check_fresh(state, "homefind", 1) succeeds
  } else {
    expect download.check_fresh(state, "homefind", 1) fails error.Error { status: 409, .. }
  }
}

test "a closing row passes over what the portal refused before layout 4" {
  var state = agency()
  put_listing(edit state, "b", cottage())

  // The second export's refusal replaces the first's.
  for number in 1..=each(1, 2) {
    staged = stage(edit state)
    _ = download_newest(edit state)
    answer(edit state, "rejected")

    // This is all that layout 3 would have saved.
    state.exports.put(("homefind", number), Export { ..staged, downloaded_at: Moment.epoch() })
    state.unaccepted.remove(("homefind", number, "a"))
  }

  closing = response.Upload { closing_rows: [response.ClosingRow { line: 2, export_id: "id" }] }
  expect response.record(edit state, "homefind", 1, closing).delivered == 1
  expect state.deliveries.get(("homefind", "a"))?.is_acknowledged() == false
}

test "a hidden listing's row from before layout 6 is parked only if the files on record allow" {
  (empty_files, was_shown, later_files, is_parked) = each(
    (0, false, 101, true),
    (3, false, 0, true),
    (98, false, 0, true),
    (99, false, 0, false),  // The first file is now forgotten, and may have had the address.
    (3, false, 101, false),
    (0, true, 0, false),
    (0, true, 101, false),
  )

  var state = parking_agency(empty_files)
  if was_shown { _ = send(edit state) }
  hide_address(edit state)
  send_and_reject(edit state)
  for _ in 0..later_files { _ = send(edit state) }

  expect state.deliveries.update(("homefind", "a"), delivery => {
    delivery = as_in_layout_5(delivery)
  })

  expect (send(edit state) is none) == is_parked
}

test "a file that parked a withdrawal in layout 5 can't be fetched again after the sale" {
  var state = parking_agency()
  _ = send(edit state)
  expect state.properties.update("a", property => { property.listing.status = :off_market })
  send_and_reject(edit state)

  // This is what layout 5 would have saved for the third file.
  _ = stage(edit state)
  expect state.exports.update(("homefind", 3), batch => { batch.downloaded_at = Moment.epoch() })
  state.parked.put(("homefind", "a"), :withdraw)

  before = copy state
  is_sold = each(false, true)
  expect state.properties.update("a", property => {
    if is_sold { property.listing.status = :sold } else { property.listing.price = 1 }
  })

  staleness.count_changes(edit state, before)
  if is_sold {
    expect download.file(state, "homefind", 3) fails error.Error { status: 409, .. }
  } else {
    expect download.file(state, "homefind", 3) succeeds
  }

  expect send(edit state) == :withdraw
}
