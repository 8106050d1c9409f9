// Values that several files' tests start from.
import ./listing { Address, Listing, Sentence }
import ./portal { Column, Portal }

pub fn cottage() -> Listing {
  Listing {
    category: "residential/house/cottage",
    title: "Stone cottage",
    description: [
      Sentence { text: "Two bedrooms." },
      Sentence { text: "Roses climb over the porch.", is_optional: true },
      Sentence { text: "Freehold." },
    ],
    address: Address {
      house: "12",
      street: "Elm Street",
      locality: "Ashby",
      postcode: "AB1 2CD",
      is_hidden: false,
    },
    price: 250_000,
    bedrooms: 2,
    bathrooms: none,
    floor_area: none,
    energy_rating: none,
  }
}

pub fn homefind() -> Portal {
  Portal {
    categories: Map.of_pairs([("residential", "HOME"), ("residential/house", "HOUSE")]),
    columns: [
      Column { heading: "Type", field: :category, is_required: true },
      Column { heading: "Headline", field: :title, is_required: true, max_length: 40 },
      Column { heading: "Text", field: :description, max_length: 60 },
      Column { heading: "Street", field: :street_address },
      Column { heading: "Price", field: :price, is_required: true },
    ],
  }
}

// Its sentences are optional, and an empty `house` is none.
pub fn shown_home(house: Str, street: Str, sentences: [Str] = []) -> Listing {
  var address = Address { house: none, street, locality: "Ashby", postcode: none, is_hidden: false }
  if not house.is_empty() { address.house = house }
  description = sentences.map(text => Sentence { text, is_optional: true })
  Listing { ..cottage(), title: "A home", address, description }
}

pub fn hidden_home(house: Str, street: Str, sentences: [Str] = []) -> Listing {
  var listing = shown_home(house, street, sentences)
  listing.address.is_hidden = true
  listing
}

pub fn in_locality(listing: Listing, locality: Str) -> Listing {
  Listing { ..listing, address: Address { ..listing.address, locality } }
}

pub fn optional(text: Str) -> Sentence { Sentence { text, is_optional: true } }
