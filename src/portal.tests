import json
import ./samples { homefind }

test "a category falls back to the narrowest one that the portal has" {
  portal = homefind()
  expect portal.narrowest_category("residential/house") == "residential/house"
  expect portal.narrowest_category("residential/house/cottage/thatched") == "residential/house"
  expect portal.narrowest_category("residential/flat") == "residential"
  expect portal.narrowest_category("residential/houseboat") == "residential"
  expect portal.narrowest_category("commercial/shop") is none
}

test "columns can't share a heading or a field, or take a fixed heading" {
  title = Column { heading: "Title", field: :title }
  expect are_distinct([title, Column { heading: "Price", field: :price }])
  expect not are_distinct([title, Column { heading: "Title", field: :price }])
  expect not are_distinct([title, Column { heading: "Name", field: :title }])
  expect not have_own_headings([Column { heading: "action", field: :title }], none)
}

// Whether a description is taken that has this member, and a column headed `heading`.
fn is_taken(member: Str, heading: Str = "Price") -> Bool {
  columns = `"columns":[{"field":"price","heading":` + json.quote(heading) + "}]"
  json.try_decode<Portal>(`{"categories":{},` + "{columns},{member}}") is not none
}

test "a file's format may leave out any part" {
  expect is_taken(
    each(
      `"file":{}`,
      `"file":{"delimiter":","}`,
      `"file":{"delimiter":"\t"}`,
      `"file":{"delimiter":"|"}`,
      `"file":{"headings":{"reference":"price"}}`,
      `"file":{"headings":{"export":"reference","reference":"export"}}`,
      `"file":{"actions":{"change":"add"}}`,
    )
  )
}

test "a column may take one of our headings once that's been renamed" {
  expect is_taken(`"file":{"headings":{"action":"Op"}}`, heading: "action")
  expect not is_taken(`"file":{"headings":{"action":"Op"}}`, heading: "export")
}

test "a file's format is refused if the file could be misread" {
  expect not is_taken(
    each(
      `"file":{"delimiter":""}`,
      `"file":{"delimiter":";;"}`,
      `"file":{"delimiter":"comma"}`,
      `"file":{"headings":{"export":" "}}`,
      `"file":{"headings":{"export":"action"}}`,
      `"file":{"headings":{"action":"Price"}}`,
      `"file":{"actions":{"withdraw":""}}`,
      `"file":{"actions":{"withdraw":"Change"}}`,
      `"file":{"actions":{"add":"WITHDRAW"}}`,
      `"file":{"actions":{"add":"new","withdraw":"NEW "}}`,
      `"file":{"actions":{"change":"ändern","withdraw":"ÄNDERN"}}`,
    )
  )
}

test "a response's format may leave out any part, and its headings have to differ" {
  expect is_taken(`"response":{}`) and is_taken(`"response":{"delimiter":"\t"}`)
  expect is_taken(`"response":{"headings":{"export":"Price"}}`)
  expect not is_taken(`"response":{"delimiter":":"}`)
  expect not is_taken(`"response":{"headings":{"result":" MESSAGE"}}`)
}

fn has_results(members: Str) -> Bool { is_taken(`"response":{"results":{` + members + "}}") }

test "a portal has 1 to 500 words for its results, which have to differ" {
  count = each(0, 1, 500, 501)
  words = List.filled_by(count, at => "\"E{at}\":\"rejected\"")
  expect has_results(words.join(",")) == (1 <= count <= 500)
  expect not has_results(`" ":"accepted"`)
  expect not has_results(`"OK":"accepted",` + each(`"OK"`, `" ok"`) + `:"rejected"`)
}
