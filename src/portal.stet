// A portal's vocabulary: its categories, the columns of the file that it takes, and its formats.
import json { Json }
import ./dialect { FileFormat, ResponseFormat }
import ./listing { Category, is_slug, Line }

pub type PortalName = Text where it.size <= 40 and is_slug(it)

// What a column can be filled from.
pub type Field =
  | category
  | title
  | description
  | street_address
  | locality
  | postcode
  | price
  | bedrooms
  | bathrooms
  | floor_area
  | energy_rating

// In Unicode code points.
pub type Length = Int where it >= 1

pub data Column is Json {
  heading: Line,
  field: Field,
  is_required: Bool = false,
  max_length: Length? = none,
}

fn are_distinct(columns: [Column]) -> Bool {
  columns.size <= Field.all.size and columns.all(column => {
    columns.count(other => other.heading == column.heading or other.field == column.field) == 1
  })
}

pub type Columns = List<Column>
  where not it.is_empty() and are_distinct(it),
    "must be one or more, each with a field and a heading of its own"

// The portal's word for each of the agency's categories that it has one for.
pub type Categories = Map<Category, Line> where it.size <= 500, "must be at most 500"

fn have_own_headings(columns: [Column], file: FileFormat?) -> Bool {
  first = (file else FileFormat {}).headings.list()
  columns.all(column => not first.has(column.heading))
}

pub data Portal is Json {
  categories: Categories,
  columns: Columns,
  file: FileFormat? = none,
  response: ResponseFormat? = none,
  resends_rejected: Bool = true,
}
  where have_own_headings(columns, file),
    "can't give a column the file's heading for export, reference or action"

pub fn Portal.file_format(self) -> FileFormat { @file else FileFormat {} }
pub fn Portal.response_format(self) -> ResponseFormat { @response else ResponseFormat {} }

// Whether the first `size` bytes of `category` are whole levels, so that "house" covers
// "house/cottage" but not "houseboat".
fn ends_level(category: Str, size: Int) -> Bool {
  size == category.size or category.get(size) == some('/')
}

// Returns the narrowest of the portal's categories that covers `category`.
pub fn Portal.narrowest_category(self, category: Str) -> Text? {
  claim if result is some(found) { @categories.has(found) and covers(found, category) }
  claim every known, _ in @categories {
    if covers(known, category) { result is some(found) and found.size >= known.size }
  }

  var narrowest: Text? = none
  for known, _ in @categories {
    is_narrower = narrowest is not some(best) or known.size > best.size
    if is_narrower and category.starts_with(known) and ends_level(category, known.size) {
      narrowest = known
    }
  }

  narrowest
}

spec fn covers(broad: Str, narrow: Str) -> Bool {
  narrow.starts_with(broad) and (narrow.size == broad.size or narrow[broad.size] == '/')
}
