import csv
import ./advert { Advert }
import ./delivery { Action, before_upgrade }
import ./dialect { ActionWords, Delimiter, FileFormat, FileHeadings }
import ./download
import ./listing { Line, Sentence, Status }
import ./portal { Column }
import ./response
import ./samples { cottage, homefind }
import ./state { Property }

fn agency() -> State {
  var state = State {}
  state.portals.put("homefind", homefind())
  state.properties.put("a", Property { agent: "ann", listing: cottage() })
  state
}

test "a draft can't replace an export that was staged after it" {
  var state = agency()
  slow = draft(state, "homefind")
  quick = draft(state, "homefind")
  _ = save(edit state, quick, "quick", Moment.epoch())
  expect save(edit state, slow, "slow", Moment.epoch()) fails error.Error { status: 409, .. }
}

test "a listing that's deleted during staging leaves no entry" {
  var state = agency()
  expect state.properties.update("a", property => { property.listing.status = :sold })
  early = draft(state, "homefind")
  state.remove_listing("a")
  _ = save(edit state, early, "id", Moment.epoch())
  expect state.entries.size() == 0
}

test "a portal's newest 100 exports are kept" {
  var state = agency()
  for number in 1..=101 {
    next = draft(state, "homefind")
    _ = save(edit state, next, "id", Moment.epoch())
    download.mark_sent(edit state, "homefind", number, Moment.epoch())
    upload = response.parse("export,reference,result\nid,a,rejected", homefind().response_format())
    _ = response.record(edit state, "homefind", number, upload)
  }

  expect state.exports.size() == 100 and not state.exports.has(("homefind", 1))
  expect state.sent.size() == 100 and state.sent.get(("homefind", 101, "a")) == :add
  expect state.refusals.size() == 100 and not state.refusals.has(("homefind", 1, "a"))
}

// Stages and downloads an export, and returns the action that it has for "a".
fn send(edit state: State) -> Action? {
  next = draft(state, "homefind")
  _ = save(edit state, next, "id", Moment.epoch())
  download.mark_sent(edit state, "homefind", next.number, Moment.epoch())
  state.sent.get(("homefind", next.number, "a"))
}

test "a parked row outlasts its export and a new format, but not a new heading" {
  var state = agency(), strict = Portal { ..homefind(), resends_rejected: false }
  state.portals.put("homefind", strict)
  expect send(edit state) == :add
  upload = response.parse("export,reference,result\nid,a,rejected", strict.response_format())
  _ = response.record(edit state, "homefind", 1, upload)

  strict.file = FileFormat { delimiter: :bar }
  state.portals.put("homefind", strict)
  for _ in 0..101 { expect send(edit state) is none }
  expect not state.exports.has(("homefind", 1))

  columns = strict.columns.map(column => Column { ..column, heading: "Our {column.heading}" })
  state.portals.put("homefind", Portal { ..strict, columns })
  expect send(edit state) == :add
}

// The file that adds "a" with this title and withdraws "b".
fn file_in(format: FileFormat?, title: Line) -> Text {
  var state = agency()
  state.portals.put("homefind", Portal { ..homefind(), file: format })
  state.properties.put("a", Property { agent: "ann", listing: Listing { ..cottage(), title } })
  for at, status in [Status.available, :sold] {
    state.properties.put("b", Property { agent: "ann", listing: Listing { ..cottage(), status } })
    next = draft(state, "homefind")
    _ = save(edit state, next, "id", Moment.epoch())
    download.mark_sent(edit state, "homefind", at + 1, Moment.epoch())
  }

  download.file(state, "homefind", 2)
}

test "in any format, a file has the same rows and cells as in ours" {
  title: Line = each("a,b", "a;b", "a|b", `"a" b`, "a\nb;DEL")
  format = FileFormat {
    delimiter: each(Delimiter.all),
    headings: FileHeadings { export: "Lot; \"no\"", reference: "Ref|", action: "Op,\n" },
    actions: ActionWords { add: "new;|,", withdraw: "\"gone" },
  }

  var expected = csv.rows(file_in(none, title), ',')
  expect expected.map(row => row[2]) == ["action", "add", "withdraw"] and expected[1][4] == title
  expected[0] = format.headings.list() + expected[0][3..]
  (expected[1][2], expected[2][2]) = ("new;|,", "\"gone")
  expect csv.rows(file_in(format, title), format.delimiter.symbol[0]) == expected
}

// An agency whose first export was staged by a release that let any address of several parts out.
fn agency_before_upgrade(title: Str, sentence: Str) -> State {
  var state = agency(), listing = cottage()
  listing.title = title
  listing.description = [Sentence { text: sentence, is_optional: true }]
  listing.address.street = "Quay Side"
  listing.address.is_hidden = true
  state.properties.put("a", Property { agent: "ann", listing })
  first = draft(state, "homefind")
  batch = save(edit state, first, "old", Moment.epoch())
  state.exports.put(("homefind", 1), Export { ..batch, screen_version: 0 })

  listing.address.street = "Flat 3, Elm Street"
  state.properties.put("a", Property { agent: "ann", listing })
  state
}

test "an export from before an upgrade is refused only if it gives a hidden address" {
  expect download.check_upgrade(agency_before_upgrade("A home", "Cosy."), "homefind", 1) succeeds
  expect download.check_upgrade(
    agency_before_upgrade("A home", "At 12 Elm."),
    "homefind",
    1,
  ) fails error.Error { status: 409, .. }
}

test "an advert that went out with a hidden address is changed or withdrawn by the next export" {
  (title, sentence, action) =
    each(("A home", "At 12 Elm.", Action.change), ("At 12 Elm", "Cosy.", Action.withdraw))
  var state = agency_before_upgrade(title, sentence)
  download.mark_sent(edit state, "homefind", 1, Moment.epoch())
  upload = response.parse("export,reference,result\nold,a,accepted\n", homefind().response_format())
  _ = response.record(edit state, "homefind", 1, upload)

  next = draft(state, "homefind")
  expect save(edit state, next, "new", Moment.epoch()).screen_version == screen_version
  download.mark_sent(edit state, "homefind", 2, Moment.epoch())
  expect state.sent.get(("homefind", 2, "a")) == action
  expect not download.file(state, "homefind", 2).contains("Elm")
}

test "an export from before edits were counted is refused only if it misses one" {
  var state = agency()
  first = draft(state, "homefind")
  batch = save(edit state, first, "old", Moment.epoch())
  state.exports.put(("homefind", 1), Export { ..batch, edits: none })
  state.properties.put("b", Property { agent: "ann", listing: cottage() })
  expect download.check_upgrade(state, "homefind", 1) succeeds

  is_downloaded = each(false, true)
  if is_downloaded {
    download.mark_sent(edit state, "homefind", 1, Moment.epoch())
  }

  // The correction is only counted if it's made after the upgrade.
  before = copy state
  expect state.properties.update("a", property => { property.listing.price = 1 })
  if each(false, true) { state.count_changes(before) }
  if is_downloaded {
    expect download.check_upgrade(state, "homefind", 1) succeeds
  } else {
    expect download.check_upgrade(state, "homefind", 1) fails error.Error { status: 409, .. }
  }
}

test "a closing row passes over what the portal refused before an upgrade" {
  var state = agency()
  state.properties.put("b", Property { agent: "ann", listing: cottage() })
  refusal = response.parse("export,reference,result\nid,a,rejected", homefind().response_format())

  // The second export's refusal replaces the first's.
  for number in 1..=each(1, 2) {
    next = draft(state, "homefind")
    staged = save(edit state, next, "id", Moment.epoch())
    download.mark_sent(edit state, "homefind", number, Moment.epoch())
    _ = response.record(edit state, "homefind", number, refusal)

    // This is all that the last release would have saved.
    state.exports.put(("homefind", number), Export { ..staged, downloaded_at: Moment.epoch() })
    state.refusals.remove(("homefind", number, "a"))
  }

  closing = response.Upload { closing_rows: [response.ClosingRow { line: 2, export_id: "id" }] }
  expect response.record(edit state, "homefind", 1, closing).delivered == 1
  expect state.deliveries.get(("homefind", "a"))?.is_acknowledged() == false
}

// Otherwise a change would look as if it had already been delivered.
test "two adverts are the same content only if each heading and cell is" {
  texts: List<Text> = ["", "1", "11", ",", `","`]
  var seen = List<Content>()
  for heading in texts {
    for first in texts {
      for second in texts {
        advert = Advert { cells: [first, second], matched_category: "", dropped: [] }
        content = content_of(:advert(advert), ["Beds", heading])
        expect not seen.has(content)
        seen.push(content)
      }
    }
  }
}

test "each of many hidden addresses is kept out of another listing's advert" {
  var state = agency()
  for number in 0..1_200 {
    var home = cottage(), neighbor = cottage()
    home.status = if number % 3 == 0 { :sold } else { :available }
    home.address.house = "{number}"
    home.address.street = "Mill Lane"
    home.address.is_hidden = number % 10 != 0
    neighbor.description = [Sentence { text: "By {number} Mill Ln.", is_optional: true }]
    state.properties.put("home {number}", Property { agent: "ann", listing: home })
    state.properties.put("by {number}", Property { agent: "bo", listing: neighbor })
  }

  entries = draft(state, "homefind").entries
  for number in 0..1_200 {
    :advert(advert) = entries["by {number}"].translation else panic("the listing should fit")
    expect advert.cells[2] == if number % 10 == 0 { "By {number} Mill Ln." } else { "" }
  }
}

test "the last 5,000 addresses that were hidden at deletion are screened" {
  var state = agency(), neighbor = cottage()
  for number in 1..=5_002 {
    var home = Listing { ..cottage(), status: :sold }
    home.address.house = "{number}"
    home.address.street = "Mill Lane"
    home.address.is_hidden = number != 3  // A shown one takes no room.
    state.properties.put("home", Property { agent: "ann", listing: home })
    state.remove_listing("home")
  }

  neighbor.description =
    [1, 2, 3, 5_002].map(number => Sentence { text: "By {number} Mill Ln.", is_optional: true })
  state.properties.put("a", Property { agent: "ann", listing: neighbor })
  :advert(advert) = draft(state, "homefind").entries["a"].translation else panic("it should fit")
  expect advert.cells[2] == "By 1 Mill Ln. By 3 Mill Ln."
  expect state.deleted_addresses.size() == 5_000
}

// An agency whose portal parks rejected rows, and was sent `empty_files` before it had "a".
fn strict_agency(empty_files: Int = 0) -> State {
  var state = State {}
  state.portals.put("homefind", Portal { ..homefind(), resends_rejected: false })
  for _ in 0..empty_files { _ = send(edit state) }
  state.properties.put("a", Property { agent: "ann", listing: cottage() })
  state
}

// Sends an export that has a row for "a", and has the portal reject that.
fn send_and_reject(edit state: State) {
  expect send(edit state) is not none
  upload = response.parse("export,reference,result\nid,a,rejected", homefind().response_format())
  _ = response.record(edit state, "homefind", state.newest_export("homefind"), upload)
}

fn hide(edit state: State) {
  expect state.properties.update("a", property => { property.listing.address.is_hidden = true })
}

test "a hidden listing's row is parked only if it's all that was sent, however long ago" {
  var state = strict_agency(empty_files: 1)
  was_shown = each(false, true)
  if was_shown { _ = send(edit state) }
  hide(edit state)
  send_and_reject(edit state)
  for _ in 0..102 { expect (send(edit state) is none) == not was_shown }
}

test "a hidden listing's row from before the upgrade is parked only if the files on record allow" {
  (empty_files, was_shown, later_files, is_parked) = each(
    (0, false, 101, true),
    (3, false, 0, true),
    (98, false, 0, true),
    (99, false, 0, false),  // The first file is now forgotten, and may have had the address.
    (3, false, 101, false),
    (0, true, 0, false),
    (0, true, 101, false),
  )

  var state = strict_agency(empty_files)
  if was_shown { _ = send(edit state) }
  hide(edit state)
  send_and_reject(edit state)
  for _ in 0..later_files { _ = send(edit state) }

  expect state.deliveries.update(("homefind", "a"), delivery => {
    delivery = before_upgrade(delivery)
  })

  expect (send(edit state) is none) == is_parked
}

test "a file that parked a withdrawal before the upgrade can't be fetched again after the sale" {
  var state = strict_agency()
  _ = send(edit state)
  expect state.properties.update("a", property => { property.listing.status = :off_market })
  send_and_reject(edit state)

  // This is what the last release would have saved for the third file.
  _ = save(edit state, draft(state, "homefind"), "id", Moment.epoch())
  expect state.exports.update(("homefind", 3), batch => { batch.downloaded_at = Moment.epoch() })
  state.parked.put(("homefind", "a"), :withdraw)

  before = copy state
  is_sold = each(false, true)
  expect state.properties.update("a", property => {
    if is_sold { property.listing.status = :sold } else { property.listing.price = 1 }
  })

  state.count_changes(before)
  if is_sold {
    expect download.file(state, "homefind", 3) fails error.Error { status: 409, .. }
  } else {
    expect download.file(state, "homefind", 3) succeeds
  }

  expect send(edit state) == :withdraw
}
