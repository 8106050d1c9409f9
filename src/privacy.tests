fn hidden_address(house: Str, street: Str) -> Address {
  Address { house, street, locality: "Ashby", postcode: none, is_hidden: true }
}

fn reveals(address: Address, text: Str) -> Bool {
  Screen(address, HiddenAddresses([])).is_revealed_by(text)
}

test "a hidden street is recognized however it's written" {
  text = each(
    "On Elm Street.",
    "12 ELM STREET",
    "just off Elm St.",
    "Elm St's finest",
    "elm-street living",
    "#ElmStreet",
    "Elm\nStreet",
    "Élm Street",
    "Ｅｌｍ Street",
    "Elm S\u{200b}t",
    "Welcome to 12 Elm!",
  )

  expect reveals(
    hidden_address("12", each("Elm Street", "Elm St", "12 Elm Street", "N. Elm St")),
    text,
  )
}

test "other spellings of a street or a house are recognized" {
  expect reveals(hidden_address("3", "St John's Road"), "Saint Johns Rd")
  expect reveals(hidden_address("3", "Hauptstraße"), "an der HAUPTSTRASSE")
  expect reveals(hidden_address("3", "中山路"), "位于中山路三号")
  expect reveals(hidden_address("Rose Cottage", "Mill Lane"), "Rose cottage is a gem.")
}

test "ordinary text isn't mistaken for the address" {
  text = each("An elm shades the street.", "12 minutes from Helm station.", "Elm stairs.", "")
  expect not reveals(hidden_address("12", "Elm St"), text)
  expect not reveals(hidden_address("A", "5th Avenue"), "A walk from 6th Avenue.")
}

test "a street that has no letters is only found as it's written" {
  expect reveals(hidden_address("-", "???"), "At ???")
    and not reveals(hidden_address("-", "???"), "A garden.")
}

test "an address that isn't hidden may be given" {
  expect not reveals(
    Address { ..hidden_address("12", "Elm Street"), is_hidden: false },
    "12 Elm Street",
  )
}

// Whether the listing at 14 Elm Street reveals one of these addresses by saying `text`.
fn neighbor_reveals(addresses: [Address], text: Str) -> Bool {
  neighbor = Address { ..hidden_address("14", "Elm Street"), is_hidden: false }
  Screen(neighbor, HiddenAddresses(addresses)).is_revealed_by(text)
}

test "a neighbor may name the street, but not the hidden house" {
  addresses = [
    hidden_address("3", "King's Road"),
    hidden_address("12", "Elm Street"),
    hidden_address("12", "Elm Street North"),
  ]
  expect neighbor_reveals(addresses, each("Next to 12, Elm St.", "See 3 Kings Rd too."))
  expect not neighbor_reveals(addresses, each("On Elm Street.", "Near 112 Elm Street.", "12"))
  expect neighbor_reveals(
    [Address { ..hidden_address("-", "12 Elm Street"), house: none }],
    "12 Elm St",
  )
}

test "a seller may show their own address, even if another's is spelled the same" {
  expect not neighbor_reveals([hidden_address("14", "Elm St")], "14 Elm Street")
}

test "a number, a letter or a flat alone isn't hidden" {
  house = each("Flat, 12", "Unit B, 12", "B, 12", "Flat 3 A, 12", "12, Apt 3")
  address = hidden_address(house, each("Elm Street", "Elm Street, 3"))
  expect reveals(address, "At 12 Elm.")
  expect not reveals(address, "A flat unit, Apt 3, with 12 windows and a B rating.")
}

test "a part of two letters is only found as a word" {
  address = hidden_address("12", "Elm Street, Springfield, IL")
  expect reveals(address, "The best in IL.") and not reveals(address, "A family villa.")
}

test "a street that begins like a flat is still a street" {
  expect reveals(hidden_address("Flat 3, 12", "Flat Lane"), "On Flat Ln.")
  expect not reveals(hidden_address("Flat 3, 12", "Flat Lane"), "On a quiet lane.")
  expect reveals(hidden_address("12", "Unity Road, Little Ashby"), "On Unity Rd.")
}

test "only a later part of the street is set aside for repeating the locality" {
  expect reveals(hidden_address("12", "Ashby, Elm Street"), "In Ashby.")
  expect reveals(hidden_address("Flat 3, Ashby", "Elm Street"), "In Ashby.")

  address = Address {
    ..hidden_address("12", "Elm Street, Old Town, Ashby"),
    locality: "Old Town, Ashby",
  }

  expect not reveals(address, "Old Town, Ashby")
}

test "parts that are run together with no comma count as one" {
  address = hidden_address("Flat 3", "Rose Cottage Mill Lane")
  expect reveals(address, "Rose Cottage, Mill Lane") and not reveals(address, "On Mill Lane.")
}

test "a number that isn't the house's hides no word beside it" {
  (house, street, text) = each(
    ("Garden Flat 2", "12 Elm Street", "A sunny garden."),
    ("No. 12", "Elm Street", "No chain."),
    ("Plot 7", "Mill Lane", "A large plot."),
    ("12", "Route 66 North", "It faces north."),
    ("12", "Elm Street, London N1 2AB", "N1 2AB"),
  )

  expect not reveals(hidden_address(house, street), text)
}

test "a text that would take too long to search counts as giving an address" {
  addresses = [hidden_address("1 ".repeat(100), "Elm Street")]
  expect neighbor_reveals(addresses, "1 ".repeat(99))
  expect not neighbor_reveals(addresses, "1 ".repeat(15))
}

test "a street that's named for a direction is found without the one after it" {
  expect reveals(hidden_address("12", "North Road East"), "On North Rd.")
  expect reveals(hidden_address("12", "Northwest Highway E"), "On Northwest Highway.")
}
