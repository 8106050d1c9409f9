// What's exported when a hidden address has several parts, as a flat's or a named house's has.
import ./advert { Advert, Problem, translate, Translation }
import ./listing { Address, Listing, Sentence }
import ./portal { Column, Field, Portal }
import ./privacy { HiddenAddresses }
import ./samples { cottage, homefind }

// Its sentences are optional, and an empty `house` is none.
fn shown(house: Str, street: Str, sentences: [Str] = []) -> Listing {
  var address = Address { house: none, street, locality: "Ashby", postcode: none, is_hidden: false }
  if not house.is_empty() { address.house = house }
  description = sentences.map(text => Sentence { text, is_optional: true })
  Listing { ..cottage(), title: "A home", address, description }
}

fn hidden(house: Str, street: Str, sentences: [Str] = []) -> Listing {
  var listing = shown(house, street, sentences)
  listing.address.is_hidden = true
  listing
}

// Translates `listing` for a portal that takes every field, in an agency that also has `others`.
fn exported(listing: Listing, others: [Listing] = []) -> Translation {
  columns = Field.all.map(field => Column { heading: field.name, field })
  addresses = others.map(other => other.address) + [listing.address]
  translate(listing, Portal { ..homefind(), columns }, HiddenAddresses(addresses))
}

fn advert_for(listing: Listing, others: [Listing] = []) -> Advert {
  :advert(advert) = exported(listing, others) else panic("the listing shouldn't be held")
  expect advert.dropped.all(sentence => sentence.reason is :reveals_address)
  advert
}

fn cell(field: Field, listing: Listing, others: [Listing] = []) -> Text {
  advert_for(listing, others).cells[Int(field)]
}

fn held_for(field: Field) -> Translation {
  :held([Problem { kind: :reveals_address, column: field.name }])
}

test "a flat is held if its title gives the building" {
  street = each("Flat 3, 12 Elm Street", "Flat 3 12 Elm Street", "Apt B, 12, Elm Street")
  flat = Listing { ..hidden("", street), title: "Flat at 12 Elm Street" }
  expect exported(flat) == held_for(:title)
}

test "a flat may give its own number, but not the building's" {
  flat = hidden("Flat 3, 12", "Elm Street", ["Welcome to 12 Elm.", "Flat 3 has a balcony."])
  expect cell(:description, flat) == "Flat 3 has a balcony."
}

test "a flat may not name its block" {
  sentences = ["Flat 3, Maple Court is on the first floor.", "A maple shades the lawn."]
  var flat = hidden("Flat 3, Maple Court", "Elm Street", sentences)
  flat.description = [Sentence { text: "Two bedrooms." }] + flat.description
  expect cell(:description, flat) == "Two bedrooms. A maple shades the lawn."
}

test "a house's name and its street are each hidden, wherever they were typed" {
  (house, street) = each(("", "Rose Cottage, Mill Lane"), ("Rose Cottage, 12", "Mill Lane"))
  home = hidden(house, street, ["Rose Cottage sits on a bend.", "It is on Mill Ln."])
  expect cell(:description, home) == ""
}

test "a place after the street hides neither less of the street nor the locality" {
  street = each("Elm Street, Ashby", "Elm Street, Little Ashby")
  home = hidden("12", street, ["At 12 Elm Street.", "In the heart of Ashby."])
  expect cell(:description, home) == "In the heart of Ashby." and cell(:locality, home) == "Ashby"
}

test "a neighbor may not give a hidden flat's building" {
  neighbor = shown("14", "Elm Street", ["Next to 12 Elm St, also for sale.", "On Elm Street."])
  expect cell(:description, neighbor, [hidden("Flat 3, 12", "Elm Street")]) == "On Elm Street."
}

test "a shown flat keeps its address, but may not give the hidden flat's" {
  upstairs =
    shown("Flat 5, 12", "Elm Street", ["At 12 Elm Street.", "Above Flat 3, 12 Elm Street."])
  flat = each(hidden("Flat 3, 12", "Elm Street"), hidden("", "Flat 3, 12 Elm Street"))
  expect cell(:street_address, upstairs, [flat]) == "Flat 5, 12 Elm Street"
  expect cell(:description, upstairs, [flat]) == "At 12 Elm Street."
}

test "a neighbor may not give a hidden house's name with its street" {
  neighbor = shown("14", "Mill Lane", ["Next to Rose Cottage, Mill Lane.", "On Mill Lane."])
  expect cell(:description, neighbor, [hidden("", "Rose Cottage, Mill Lane")]) == "On Mill Lane."
}
