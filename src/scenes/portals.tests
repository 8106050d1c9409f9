// The descriptions that scenes give their portals, as JSON.
import json
import ../dialect { Meaning, ResponseFormat, ResultWords }
import ../portal { Column, Field, Portal }
import ../samples { homefind }

// It has required fields and length limits.
pub fn with_limits() -> Text { json.encode(homefind()) }

// It requires nothing, and has no limits.
pub fn without_limits() -> Text {
  json.encode(taking([:title, :description, :street_address, :locality, :price]))
}

// It takes our headings, and has its own words for results.
pub fn with_codes(resends_rejected: Bool = true, warn_means: Meaning = :accepted) -> Text {
  results: ResultWords = Map.of_pairs([
    ("OK", :accepted),
    ("WARN", warn_means),
    ("E1", :rejected),
    ("DUP", :already_listed),
    ("DONE", :rest_accepted),
  ])

  plain = taking([:title, :description, :street_address, :postcode, :price])
  json.encode(Portal { ..plain, response: ResponseFormat { results }, resends_rejected })
}

fn taking(fields: [Field]) -> Portal {
  Portal { ..homefind(), columns: fields.map(field => Column { heading: field.name, field }) }
}

// It takes just those two fields. `more` adds members to its description.
pub fn title_and_price(more: Str = "") -> Text {
  `{"categories":{"residential":"HOME"},`
    + `"columns":[{"heading":"Title","field":"title"},{"heading":"Price","field":"price"}]`
    + "{more}}"
}

pub const parks_rejected = title_and_price(`,"resends_rejected":false`)
pub const resends_all = title_and_price(`,"resends_rejected":true`)

// It has its own format, which is that of README.md's portal casa.
pub const in_casa_format = title_and_price(",{casa_file},{casa_response}")

pub const casa_file = `"file":{"delimiter":";",`
  + `"headings":{"export":"Batch","reference":"Ref","action":"Op"},`
  + `"actions":{"add":"NEW","change":"UPD","withdraw":"DEL"}}`

pub const casa_response = `"response":{"delimiter":";",`
  + `"headings":{"export":"Batch","reference":"Ref","result":"Code","message":"Text"},`
  + `"results":{"OK":"accepted","WARN":"accepted","E1":"rejected","E404":"not_found",`
  + `"DUP":"already_listed","DONE":"rest_accepted"}}`

// A closing row in that format, without its export's id.
pub const closing_row = ";DONE;"
