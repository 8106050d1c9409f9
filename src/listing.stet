// A property as the agency describes it, before it's fitted to any portal.
import json { Json }
import unicode

pub const max_description_bytes = 8_000

// Whether `text` has something to read, and no control characters apart from line breaks.
pub fn is_readable(text: Str) -> Bool {
  not unicode.trim(text).is_empty() and text.bytes.all(byte => byte >= ' ' or byte == '\n')
}

pub type Line = Text
  where it.size <= 300 and is_readable(it), "must be 1 to 300 bytes of readable text"

// Whether `name` can go in a URL or a file's name as it is.
pub fn is_slug(name: Str) -> Bool {
  not name.is_empty() and name.bytes.all(byte => byte is 'a'..='z' | '0'..='9' | '_' | '-')
}

// A path from the broadest category to the narrowest.
pub type Category = Text
  where it.size <= 200 and it.split('/').all(level => is_slug(level)),
    "must be a path in lower case, such as residential/house/cottage"

pub type Status = available | sold | off_market

pub data Address is Json {
  house: Line?,  // its number or name, with any flat
  street: Line,
  locality: Line,
  postcode: Line?,
  is_hidden: Bool,  // This has no default, so that forgetting it can't publish an address.
}

pub type SentenceText = Text where is_readable(it), "must be readable text"
pub data Sentence is Json { text: SentenceText, is_optional: Bool = false }

pub type Description = List<Sentence>
  where it.size <= 100 and it.sum(sentence => sentence.text.size) <= max_description_bytes,
    "must be at most 100 sentences and 8,000 bytes"

// The limit is the largest whole number that every JSON reader keeps exact.
pub type Quantity = Int where 0 <= it < 1 << 53

pub data Listing is Json {
  status: Status = :available,
  category: Category,
  title: Line,
  description: Description = [],
  address: Address,
  price: Quantity?,
  bedrooms: Quantity?,
  bathrooms: Quantity?,
  floor_area: Quantity?,
  energy_rating: Line?,
}
