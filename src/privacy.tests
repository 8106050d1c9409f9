fn hidden(house: Str, street: Str) -> Address {
  Address { house, street, locality: "Ashby", postcode: none, is_hidden: true }
}

fn reveals(address: Address, text: Str) -> Bool { Screen(address).is_revealed_by(text) }

test "a hidden street is recognized however it's written" {
  text = each(
    "On Elm Street.",
    "12 ELM STREET",
    "just off Elm St.",
    "Elm St's finest",
    "elm-street living",
    "#ElmStreet",
    "Elm\nStreet",
    "Élm Street",
    "Ｅｌｍ Street",
    "Elm S\u{200b}t",
    "Welcome to 12 Elm!",
  )

  expect reveals(hidden("12", each("Elm Street", "Elm St", "12 Elm Street", "N. Elm St")), text)
}

test "other spellings of a street or a house are recognized" {
  expect reveals(hidden("3", "St John's Road"), "Saint Johns Rd")
  expect reveals(hidden("3", "Hauptstraße"), "an der HAUPTSTRASSE")
  expect reveals(hidden("3", "中山路"), "位于中山路三号")
  expect reveals(hidden("Rose Cottage", "Mill Lane"), "Rose cottage is a gem.")
}

test "ordinary text isn't mistaken for the address" {
  text = each("An elm shades the street.", "12 minutes from Helm station.", "Elm stairs.", "")
  expect not reveals(hidden("12", "Elm St"), text)
  expect not reveals(hidden("A", "5th Avenue"), "A walk from 6th Avenue.")
}

test "a street that has no letters is only found as it's written" {
  expect reveals(hidden("-", "???"), "At ???") and not reveals(hidden("-", "???"), "A garden.")
}

test "an address that isn't hidden may be given" {
  expect not reveals(Address { ..hidden("12", "Elm Street"), is_hidden: false }, "12 Elm Street")
}
