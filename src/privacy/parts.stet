// Divides an address into its parts, such as a building, a street and a district, and finds the
// number of each.
import unicode
import ../listing { Address }
import ./folding { compass_words, fold, pieces_of, words_of }

const flat_words: Set<Text> = Set.of(["flat", "apartment", "apt", "unit"])
const number_labels: Set<Text> = Set.of(["no", "number"])

// Such as 12 or 12b, but not 5th.
pub fn is_house_number(word: Str) -> Bool {
  digits = word.bytes.count(byte => byte.is_digit())
  digits > 0 and word.size <= digits + 1
}

// Such as Elm or Dunroamin, but not a number, a letter or a piece of a postcode.
pub fn is_name(word: Str) -> Bool {
  word.char_count() > 2 and not word.chars.any(unicode.is_digit)
}

// A house or a flat may have a letter in place of a number.
pub fn is_number_or_letter(word: Str) -> Bool { is_house_number(word) or word.char_count() == 1 }

// Commas and line breaks. Folding has already turned the wide commas into these.
pub fn is_divider(char: Char) -> Bool {
  char is ',' | '、' | '،' | '\n' | '\u{85}' | '\u{2028}' | '\u{2029}'
}

// The words of each stretch of `text` between dividers, for those that have any.
fn divide(text: Str) -> List<List<Text>> {
  unicode.split_where(fold(text), is_divider).map(words_of).filter(words => not words.is_empty())
}

pub fn street_address_words(address: Address) -> List<Text> {
  words_of("{address.house else ""} {address.street}")
}

// The parts of an address as they were typed, without the later ones that repeat its locality.
pub fn typed_parts(address: Address) -> List<List<Text>> {
  localities =
    (divide(address.locality) + [words_of(address.locality)]).map(words => words.join(""))
  var parts = divide(address.house else "")
  for at, words in divide(address.street) {
    if at == 0 or not localities.has(words.join("")) { parts.push(words) }
  }

  parts
}

// Sets aside the "Flat 3" that a part begins with. Flat Iron Lane is a street, and stays whole.
pub fn without_flat(words: [Text]) -> [Text] {
  match words {
    [first] if flat_words.has(first) => words[1..]
    [first, second, ..] if flat_words.has(first) and is_number_or_letter(second) => words[2..]
    else => words
  }
}

// Leaves out the "Apt 3" that a part ends with, unless that's all of it.
pub fn without_last_flat(words: [Text]) -> [Text] {
  at = words.find_last_where(word => flat_words.has(word)) else return words
  is_flat = 0 < at < words.size - 1 and words[at + 1..].all(is_number_or_letter)
  if is_flat { words[..at] } else { words }
}

// Leaves out the house numbers that `words` begin with, but never the last word.
pub fn without_number(words: [Text]) -> [Text] {
  var rest = words
  while rest.size > 1 and is_house_number(rest[0]) { rest = rest[1..] }
  rest
}

// A street, a building or a place, with its house number if it has one. Only a number that ends the
// address has no name.
pub data Part {
  number: List<Text> = [],
  name: List<Text> = [],

  // It's the flat's in "Flat 2/1, Maple Court", but the house's in "Unit 3/12, Elm Street".
  may_be_flat_number: Bool = false,
}

pub fn Part.is_numbered(self) -> Bool { not @number.is_empty() and not @name.is_empty() }

// Such as the D.C. that ends an address. One letter alone may be a house's.
pub fn Part.is_initials(self) -> Bool {
  @name.is_empty() and @number.size > 1 and not @number.any(is_house_number)
}

fn parts_of(typed: [List<Text>]) -> List<Part> {
  var parts = List<Part>(), part = Part {}
  for typed_part in typed {
    words = without_flat(typed_part)
    is_only_number = words.all(is_number_or_letter)
    name = if is_only_number { words[words.size..] } else { without_number(words) }
    number = words[..words.size - name.size]
    follows_flat = is_only_number and 0 < words.size < typed_part.size
    if follows_flat and not part.number.is_empty() { continue }  // as in "12, Flat 2/1"

    // Of two numbers, as in "3, 12 Elm Street", it's the second that people give.
    if number.any(is_house_number) { part = Part {} }
    if follows_flat { part.may_be_flat_number = true }
    part.number.extend(number)
    part.name.extend(name)
    if not is_only_number { parts.push(replace(edit part, Part {})) }
  }

  if not part.number.is_empty() { parts.push(part) }
  parts
}

// Where the house's own number is in a part, as in "No. 12", "3/12" or "Rose Cottage 12 Mill Lane".
// The number in "Route 66 North" or "London N1 2AB" isn't one.
pub fn find_house_number(words: [Text]) -> Size? {
  var at = try words.find_where(is_house_number)
  while at + 1 < words.size and is_house_number(words[at + 1]) { at += 1 }

  is_first = words[..at].all(word => is_house_number(word) or number_labels.has(word))
  has_street = words[at + 1..].any(word => is_name(word) and not compass_words.has(word))
  if is_first or has_street { at } else { none }
}

// A typed part, cut down to its house's number and then its street, if it has such a number.
fn bare_parts(typed_part: [Text]) -> List<List<Text>> {
  rest = without_flat(typed_part)

  // `parts_of` knows what the 1 of "Flat 2/1" may be.
  if rest.size == 1 { return [copy typed_part] }

  words = without_last_flat(rest)
  at = find_house_number(words) else return [copy words]

  // The letter is the house's in "12 B Elm Street", but the street's in "12 N Main Street".
  has_letter = words[at + 1..] is [letter, _, _, ..]
    and letter.char_count() == 1
    and not compass_words.has(letter)
  street = if has_letter { at + 2 } else { at + 1 }
  [copy words[at..street], copy words[street..]]
}

// An address's parts as they were typed, and again if they're different once they're cut down.
pub fn readings_of(typed: [List<Text>]) -> List<List<Part>> {
  var readings: List<List<Part>> = [parts_of(typed)]
  readings.push_unique(parts_of(typed.flat_map(bare_parts)))
  readings
}

// The words of a `street` such as "Calle Mayor 12", where a number after its name has to be the
// house's, since it's of one part and no other number comes first.
pub fn street_before_number(address: Address, readings: [List<Part>]) -> List<Text>? {
  if readings.any(parts => parts.any(part => not part.number.is_empty())) { return none }
  [street] = parts_of(typed_parts(Address { ..address, house: none })) else return none
  if pieces_of(street.name).any(is_house_number) { street.name } else { none }
}
