// Values that several files' tests start from.
import ./listing { Address, Listing, Sentence }

pub fn cottage() -> Listing {
  Listing {
    category: "residential/house/cottage",
    title: "Stone cottage",
    description: [
      Sentence { text: "Two bedrooms." },
      Sentence { text: "Roses climb over the porch.", is_optional: true },
      Sentence { text: "Freehold." },
    ],
    address: Address {
      house: "12",
      street: "Elm Street",
      locality: "Ashby",
      postcode: "AB1 2CD",
      is_hidden: false,
    },
    price: 250_000,
    bedrooms: 2,
    bathrooms: none,
    floor_area: none,
    energy_rating: none,
  }
}
