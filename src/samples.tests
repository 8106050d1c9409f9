// Values that several files' tests start from.
import ./listing { Address, Listing, Sentence }
import ./portal { Column, Portal }

pub fn cottage() -> Listing {
  Listing {
    category: "residential/house/cottage",
    title: "Stone cottage",
    description: [
      Sentence { text: "Two bedrooms." },
      Sentence { text: "Roses climb over the porch.", is_optional: true },
      Sentence { text: "Freehold." },
    ],
    address: Address {
      house: "12",
      street: "Elm Street",
      locality: "Ashby",
      postcode: "AB1 2CD",
      is_hidden: false,
    },
    price: 250_000,
    bedrooms: 2,
    bathrooms: none,
    floor_area: none,
    energy_rating: none,
  }
}

pub fn homefind() -> Portal {
  Portal {
    categories: Map.of_pairs([("residential", "HOME"), ("residential/house", "HOUSE")]),
    columns: [
      Column { heading: "Type", field: :category, is_required: true },
      Column { heading: "Headline", field: :title, is_required: true, max_length: 40 },
      Column { heading: "Text", field: :description, max_length: 60 },
      Column { heading: "Street", field: :street_address },
      Column { heading: "Price", field: :price, is_required: true },
    ],
  }
}
