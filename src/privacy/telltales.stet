// A hidden address's telltales are the words that its own listing may not give. There a street's
// name is enough, even inside a longer word.
import ../listing { Address }
import ./folding { compass_words, forms_of, words_of }
import ./joining { Letters, Spelling }
import ./openings { openings_of }
import ./parts {
  is_house_number, is_name, Part, readings_of, street_before_number, typed_parts, without_number,
}

pub type Telltales {
  names: List<Letters> = [],        // Such as "elmstreet" or "12elm", which count anywhere.
  short_names: List<Letters> = [],  // Such as "il", which is in too many words to count inside one.
  numbers: List<Spelling> = [],     // Such as "5 75", which may be a piece of a price.
}

// An address that's shown has none.
pub fn Telltales.new(address: Address) -> Telltales {
  if not address.is_hidden { return Telltales {} }

  var found = whole_telltales(address) + openings_of(address).map(Spelling.from_words)
  var short_names = List<Letters>()
  of_parts = telling_parts(address).flat_map(part => street_telltales(part.number, part.name))
  for telltale in of_parts {
    letters = telltale.letters()
    if letters.text().size > 2 {
      found.push_unique(telltale)
    } else if not telltale.is_only_numbers() {
      short_names.push(letters)
    }
  }

  Telltales {
    names: found.filter(telltale => not telltale.is_only_numbers()).map(name => name.letters()),
    short_names,
    numbers: found.filter(telltale => telltale.is_only_numbers()),
  }
}

pub fn Telltales.has_name_in(self, words: [Text]) -> Bool {
  if @short_names.any(name => words.has(name.text())) { return true }
  if @names.is_empty() { return false }
  letters = Letters.from_words(words)
  @names.any(name => letters.text().contains(name.text()))
}

pub fn Telltales.numbers_in(self, words: [Text]) -> List<Spelling> {
  if @numbers.is_empty() { return [] }
  spelling = Spelling.from_words(words)
  @numbers.filter(numbers => spelling.text().contains(numbers.text()))
}

// The parts that each give the address away.
fn telling_parts(address: Address) -> List<Part> {
  // A part that was cut down needs its number, or "Garden Flat 2" would hide the word garden.
  readings = readings_of(typed_parts(address))
  var found = readings[0] + readings[1..].flat_map(cut => cut.filter(part => part.is_numbered()))
  if street_before_number(address, readings) is some(street)
      and street.find_where(is_house_number) is some(at) {
    found.push(Part { name: copy street[..at] })
  }

  found
}

// The telltales of `house` and `street` when each is read whole, whatever commas are in it. All of
// `house` then counts as one word.
fn whole_telltales(address: Address) -> List<Spelling> {
  street = words_of(address.street)
  house = Spelling.from_words(words_of(address.house else return street_telltales([], street)))
  var found = street_telltales([house.text()], street)
  if is_name(house.text()) { found.push(house) }
  found
}

// Each of these gives a street away: its name, and the house on it, as in "12 Elm" or "12 North
// Main".
fn street_telltales(house: [Text], street: [Text]) -> List<Spelling> {
  name = street_name(street)
  var found: List<Spelling> = [Spelling.from_words(name)]
  if not house.is_empty() and name.size > 1 {
    short_name = name[..name.size - 1]
    found.push(Spelling.from_words(house + short_name))

    direction = without_number(street)[..1]
    if direction[0] != name[0] {
      for form in forms_of(direction) { found.push(Spelling.from_words(house + form + short_name)) }
    }
  }

  // In "North Road East", it's the first direction that's part of the name.
  if without_number(street) is [first, second, last] and compass_words.has(last) {
    found.push(Spelling.from_words([first, second]))
  }

  found.filter(telltale => not telltale.text().is_empty())
}

// The words by which people know a street: "12 North Main St" is "main street". An agent may have
// put the house's number in the street's field.
fn street_name(street: [Text]) -> [Text] {
  var words = without_number(street)
  if words.size > 2 and compass_words.has(words[0]) { words = words[1..] }
  if words.size > 2 and compass_words.has(words[words.size - 1]) { words = words[..words.size - 1] }
  words
}
