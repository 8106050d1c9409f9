import ./dialect { FileFormat }
import ./portal { Column, Portal }
import ./samples { homefind }
import ./steps { agency, answer, hide_address, parking_agency, send, send_and_reject }

test "a parked row outlasts its export and a new format, but not a new heading" {
  var state = agency(), strict = Portal { ..homefind(), resends_rejected: false }
  state.portals.put("homefind", strict)
  expect send(edit state) == :add
  answer(edit state, "rejected")

  strict.file = FileFormat { delimiter: :bar }
  state.portals.put("homefind", strict)
  for _ in 0..101 { expect send(edit state) is none }
  expect not state.exports.has(("homefind", 1))

  columns = strict.columns.map(column => Column { ..column, heading: "Our {column.heading}" })
  state.portals.put("homefind", Portal { ..strict, columns })
  expect send(edit state) == :add
}

test "a hidden listing's row is parked only if it's all that was sent, however long ago" {
  var state = parking_agency(empty_files: 1)
  was_shown = each(false, true)
  if was_shown { _ = send(edit state) }
  hide_address(edit state)
  send_and_reject(edit state)
  for _ in 0..102 { expect (send(edit state) is none) == not was_shown }
}
