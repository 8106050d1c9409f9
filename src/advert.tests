import ./portal { Field }
import ./samples { cottage, homefind }

fn translate_alone(listing: Listing, portal: Portal) -> Translation {
  translate(listing, portal, HiddenAddresses([listing.address]))
}

fn advert_for(listing: Listing, portal: Portal = homefind()) -> Advert {
  :advert(advert) = translate_alone(listing, portal) else panic("the listing should fit")
  advert
}

fn held_for(kind: ProblemKind, column: Str) -> Translation { :held([Problem { kind, column }]) }

fn hidden_cottage() -> Listing {
  var listing = cottage()
  listing.address.is_hidden = true
  listing
}

fn every_field() -> Portal {
  Portal { ..homefind(), columns: Field.all.map(field => Column { heading: field.name, field }) }
}

test "each column is filled from its field" {
  listing = Listing { ..cottage(), bathrooms: 1, floor_area: 85, energy_rating: "C" }
  expect advert_for(listing, every_field()).cells.join("|")
    == "HOUSE|Stone cottage|Two bedrooms. Roses climb over the porch. Freehold.|12 Elm Street|Ashby|"
      + "AB1 2CD|250000|2|1|85|C"
}

test "an advert says how it was fitted" {
  var listing = cottage()
  listing.description = listing.description + [Sentence { text: "No onward chain." }]
  advert = advert_for(listing)
  expect advert.cells[2] == "Two bedrooms. Freehold. No onward chain."
  expect advert.matched_category == "residential/house"
  expect advert.dropped
    == [DroppedSentence { text: "Roses climb over the porch.", reason: :too_long }]
}

test "a listing that can't fit is held, and never cut short" {
  expect translate_alone(Listing { ..cottage(), price: none }, homefind())
    == held_for(:missing, "Price")
  expect advert_for(Listing { ..cottage(), title: "é".repeat(40) }).cells[1] == "é".repeat(40)
  expect translate_alone(Listing { ..cottage(), title: "é".repeat(41) }, homefind())
    == held_for(:too_long, "Headline")
  expect translate_alone(
    Listing { ..cottage(), description: [Sentence { text: "a".repeat(61) }] },
    homefind(),
  ) == held_for(:too_long, "Text")
  expect translate_alone(Listing { ..cottage(), category: "land" }, homefind())
    == :held([Problem { kind: :no_category }])
}

test "a hidden address is left out, with any optional sentence that gives it" {
  var listing = hidden_cottage()
  listing.description = [Sentence { text: "On Elm St.", is_optional: true }] + listing.description
  advert = advert_for(listing)
  expect advert.cells[2] == "Two bedrooms. Roses climb over the porch. Freehold."
  expect advert.cells[3] == ""
  expect advert.dropped == [DroppedSentence { text: "On Elm St.", reason: :reveals_address }]
}

test "a listing is held if its hidden address is in anything else" {
  listing = hidden_cottage()
  expect translate_alone(Listing { ..listing, title: "Gem on elm st" }, homefind())
    == held_for(:reveals_address, "Headline")
  expect translate_alone(
    Listing { ..listing, description: [Sentence { text: "On Elm St." }] },
    homefind(),
  ) == held_for(:reveals_address, "Text")
  expect translate_alone(Listing { ..listing, energy_rating: "C (12 Elm)" }, every_field())
    == held_for(:reveals_address, "energy_rating")

  halves = ["See the elm.", "Street parking."].map(text => Sentence { text, is_optional: true })
  expect translate_alone(Listing { ..listing, description: halves }, homefind())
    == held_for(:reveals_address, "Text")
}

test "a portal that requires the street doesn't get a hidden one" {
  columns: List<Column> = [Column { heading: "Street", field: :street_address, is_required: true }]
  expect translate_alone(hidden_cottage(), Portal { ..homefind(), columns })
    == held_for(:missing, "Street")
}

data Drawn { extra_words: u8, is_optional: Bool, gives_street: Bool }
type Drawings = List<Drawn> where it.size <= 12

test "a listing is held only if its required sentences can't go out" (drawn: Drawings, limit: u16) {
  var listing = hidden_cottage(), portal = homefind(), sentences = List<Sentence>()
  for at, one in drawn {
    ending = if one.gives_street { "on Elm St" } else { "nearby" }
    text = "Room {at}{" é".repeat(one.extra_words % 200)} {ending}."
    sentences.push(Sentence { text, is_optional: one.is_optional })
  }

  listing.description = sentences
  portal.columns = [Column { heading: "Text", field: :description, max_length: Int(limit) + 1 }]
  var is_kept = drawn.map(one => not one.is_optional)
  translation = translate_alone(listing, portal)
  if drawn.any(one => one.gives_street and not one.is_optional) {
    expect translation == held_for(:reveals_address, "Text")
  } else if kept_text(sentences, is_kept).char_count() > Int(limit) + 1 {
    expect translation == held_for(:too_long, "Text")
  } else {
    // Each optional sentence is tried in turn, and taken out again if it doesn't fit.
    var dropped = List<DroppedSentence>()
    for at, one in drawn {
      if not one.is_optional { continue }
      is_kept[at] = true
      if one.gives_street or kept_text(sentences, is_kept).char_count() > Int(limit) + 1 {
        is_kept[at] = false
        reason: DropReason = if one.gives_street { :reveals_address } else { :too_long }
        dropped.push(DroppedSentence { text: sentences[at].text, reason })
      }
    }

    advert = advert_for(listing, portal)
    expect advert.cells == [kept_text(sentences, is_kept)]
    expect advert.dropped.sorted_by(it => it.text) == dropped.sorted_by(it => it.text)
  }
}

fn kept_text(sentences: [Sentence], is_kept: [Bool]) -> Text {
  var texts = List<Text>()
  for at, sentence in sentences {
    if is_kept[at] { texts.push(sentence.text) }
  }

  texts.join(" ")
}
