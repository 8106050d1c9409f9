// Recognizes a hidden street address in free text. It errs towards finding one, since a false alarm
// costs a sentence, and a miss can't be taken back.
import unicode
import ./listing { Address }

// Usual short forms. St is both Street and Saint, so those count as one word.
const full_words: Map<Text, Text> = Map.of_pairs([
  ("av", "avenue"),
  ("ave", "avenue"),
  ("blvd", "boulevard"),
  ("cl", "close"),
  ("cres", "crescent"),
  ("ct", "court"),
  ("dr", "drive"),
  ("gdns", "gardens"),
  ("gr", "grove"),
  ("hwy", "highway"),
  ("ln", "lane"),
  ("mt", "mount"),
  ("pde", "parade"),
  ("pkwy", "parkway"),
  ("pl", "place"),
  ("rd", "road"),
  ("saint", "street"),
  ("sq", "square"),
  ("st", "street"),
  ("str", "street"),
  ("tce", "terrace"),
  ("ter", "terrace"),
  ("wy", "way"),
])

const compass_words: Set<Text> =
  Set.of(["north", "south", "east", "west", "n", "s", "e", "w", "ne", "nw", "se", "sw"])

// Removes differences of case, accents and width, and characters that can't be seen.
fn fold(text: Str) -> Text {
  if text.is_ascii() { return text.lower_ascii() }

  var folded = ""
  for char in unicode.fold_full(unicode.nfkd(text)).chars {
    is_unseen = unicode.category(char) is :nonspacing_mark or unicode.is_default_ignorable(char)
    if not is_unseen { folded.push_char(char) }
  }

  folded
}

fn is_in_word(char: Char) -> Bool { unicode.is_letter(char) or unicode.is_digit(char) }

// The words of `text`, folded and written out in full.
fn words_of(text: Str) -> List<Text> {
  var words = List<Text>()
  for word in unicode.split_where(fold(text), char => not is_in_word(char)) {
    if not word.is_empty() { words.push(full_words.get(word) else word) }
  }

  words
}

// Such as 12 or 12b, but not 5th.
fn is_house_number(word: Str) -> Bool {
  digits = word.bytes.count(byte => byte.is_digit())
  digits > 0 and word.size <= digits + 1
}

// The words by which people know a street: "12 North Main St" is "main street". An agent may have
// put the house's number in the street's field.
fn street_name(street: Str) -> List<Text> {
  var words = words_of(street)
  while words.size > 1 and is_house_number(words[0]) { _ = words.remove(0) }
  if words.size > 2 and compass_words.has(words[0]) { _ = words.remove(0) }
  if words.size > 2 and compass_words.has(words[words.size - 1]) { _ = words.pop() }
  words
}

// Each of these gives the address away: the street, the house on it, as in "12 Elm", and a house's
// name. Their words are run together, so that spaces and punctuation make no difference.
fn telltales(address: Address) -> List<Text> {
  street = street_name(address.street)
  var found: List<Text> = [street.join("")]
  if address.house is some(house) {
    name = words_of(house).join("")
    if street.size > 1 { found.push(name + street[..street.size - 1].join("")) }
    if name.char_count() > 2 and not name.chars.any(unicode.is_digit) { found.push(name) }
  }

  found.filter(telltale => not telltale.is_empty())
}

// The words of the house and the street, or none if the address doesn't pick out one house.
fn full_address(address: Address) -> List<Text>? {
  words = words_of("{address.house else ""} {address.street}")
  if words.size > 1 and (address.house is not none or is_house_number(words[0])) {
    words
  } else {
    none
  }
}

// All of the agency's hidden addresses, which no other listing may give either. There it takes the
// house as well as the street, since a neighbor is free to name the street that they share.
pub type HiddenAddresses {
  sorted: List<Text>,     // each with its words run together
  initials: [Bool; 256],  // Their first bytes. Most are digits, so most words need no search.
}

pub fn HiddenAddresses.new(addresses: [Address]) -> HiddenAddresses {
  hidden = addresses.filter(address => address.is_hidden).filter_map(full_address)
  var initials = [false; 256]
  for words in hidden { initials[words[0][0]] = true }
  HiddenAddresses { sorted: hidden.map(words => words.join("")).sorted(), initials }
}

fn HiddenAddresses.found_in(self, words: [Text]) -> List<Text> {
  var found = List<Text>(), phrase = ""
  for start in 0..words.size {
    if not @initials[words[start][0]] { continue }
    phrase.clear()
    for word in words[start..] {
      phrase.add(word)
      nearest = @sorted.get(@sorted.partition_point(address => address < phrase)) else break
      if not nearest.starts_with(phrase) { break }
      if nearest == phrase { found.push(phrase) }
    }
  }

  found
}

// What one listing's advert mustn't say.
pub type Screen {
  pub readonly hidden_street: Text?,
  telltales: List<Text>,
  others: read HiddenAddresses,
  own: List<Text>,  // Those of `others` that this seller shows as their own, as in another town.
}

pub fn Screen.new(address: Address, others: HiddenAddresses) -> Screen {
  claim if address.is_hidden { result.hidden_street == address.street }

  if address.is_hidden {
    return Screen { hidden_street: address.street, telltales: telltales(address), others, own: [] }
  }

  own = others.found_in(full_address(address) else [])
  Screen { hidden_street: none, telltales: [], others, own }
}

pub fn Screen.is_revealed_by(self, text: Str) -> Bool {
  claim if @hidden_street is some(street) and text.contains(street) { result }

  if @hidden_street is some(street) and text.contains(street) { return true }
  words = words_of(text)
  letters = words.join("")
  @telltales.any(telltale => letters.contains(telltale))
    or @others.found_in(words).any(address => not @own.has(address))
}
