// Recognizes a hidden street address in free text. It errs towards finding one, since a false alarm
// costs a sentence, and a miss can't be taken back.
part openings

import unicode
import ./escapes
import ./listing { Address, Line }

// Raise this when more is screened, so that exports which are already staged are screened again.
pub const screen_version = 3

// Usual short forms. St is both Street and Saint, so those count as one word.
const full_words: Map<Text, Text> = Map.of_pairs([
  ("av", "avenue"),
  ("ave", "avenue"),
  ("blvd", "boulevard"),
  ("cl", "close"),
  ("cres", "crescent"),
  ("ct", "court"),
  ("dr", "drive"),
  ("gdns", "gardens"),
  ("gr", "grove"),
  ("hwy", "highway"),
  ("ln", "lane"),
  ("mt", "mount"),
  ("pde", "parade"),
  ("pkwy", "parkway"),
  ("pl", "place"),
  ("rd", "road"),
  ("saint", "street"),
  ("sq", "square"),
  ("st", "street"),
  ("str", "street"),
  ("tce", "terrace"),
  ("ter", "terrace"),
  ("wy", "way"),
])

const directions: List<(Text, Text)> = [
  ("n", "north"),
  ("s", "south"),
  ("e", "east"),
  ("w", "west"),
  ("ne", "northeast"),
  ("nw", "northwest"),
  ("se", "southeast"),
  ("sw", "southwest"),
]

const compass_words: Set<Text> =
  Set.of(directions.map(pair => pair.0) + directions.map(pair => pair.1))

// These short forms often mean something else, as the S of "King's" does. So a text keeps them as
// they are, and an address is looked for in both forms.
const long_forms: Map<Text, Text> = Map.of_pairs(directions + [("apt", "apartment")])
const short_forms: Map<Text, Text> = Map.of_pairs(long_forms.map((short, long) => (long, short)))

const flat_words: Set<Text> = Set.of(["flat", "apartment", "apt", "unit"])
const number_labels: Set<Text> = Set.of(["no", "number"])

// Removes differences of case, accents, width and numerals, and characters that can't be seen.
fn fold(text: Str) -> Text {
  if text.is_ascii() { return text.lower_ascii() }

  var folded = ""
  for char in unicode.fold_full(unicode.nfkd(text)).chars {
    is_unseen = unicode.category(char) is :nonspacing_mark or unicode.is_default_ignorable(char)
    if unicode.digit_value(char) is some(digit) {
      folded.add_int(digit)
    } else if not is_unseen {
      folded.push_char(char)
    }
  }

  folded
}

fn is_in_word(char: Char) -> Bool { unicode.is_letter(char) or unicode.is_digit(char) }

// The words of `text`, folded.
fn typed_words(text: Str) -> List<Text> {
  var words = List<Text>()
  for word in unicode.split_where(fold(text), char => not is_in_word(char)) {
    if not word.is_empty() { words.push(word) }
  }

  words
}

// The same, written out in full.
fn words_of(text: Str) -> List<Text> {
  var words = typed_words(text)
  for edit word in words {
    if full_words.get(word) is some(full) { word = full }
  }

  words
}

// `words`, and the same with each direction or Apt in its long form, and in its short one.
fn forms_of(words: [Text]) -> List<List<Text>> {
  var forms: List<List<Text>> = [copy words]
  if words.any(word => long_forms.has(word)) {
    forms.push(words.map(word => long_forms.get(word) else word))
  }

  if words.any(word => short_forms.has(word)) {
    forms.push(words.map(word => short_forms.get(word) else word))
  }

  forms
}

fn is_unspaced(char: Char) -> Bool { unicode.script(char) is :han | :hiragana | :katakana | :thai }

// Divides words wherever a phrase may begin or end. In a script without spaces, that's anywhere.
fn pieces_of(take words: List<Text>) -> List<Text> {
  if words.all(word => word.is_ascii()) { return words }

  var pieces = List<Text>()
  for word in words {
    var is_new_piece = true
    for char in word.chars {
      if is_new_piece or is_unspaced(char) { pieces.push("") }
      pieces[pieces.size - 1].push_char(char)
      is_new_piece = is_unspaced(char)
    }
  }

  pieces
}

// Such as 12 or 12b, but not 5th.
fn is_house_number(word: Str) -> Bool {
  digits = word.bytes.count(byte => byte.is_digit())
  digits > 0 and word.size <= digits + 1
}

// Such as Elm or Dunroamin, but not a number, a letter or a piece of a postcode.
fn is_name(word: Str) -> Bool {
  word.char_count() > 2 and not word.chars.any(unicode.is_digit)
}

// A house or a flat may have a letter in place of a number.
fn is_number_or_letter(word: Str) -> Bool { is_house_number(word) or word.char_count() == 1 }

// Commas and line breaks. Folding has already turned the wide commas into these.
fn is_divider(char: Char) -> Bool {
  char is ',' | '、' | '،' | '\n' | '\u{85}' | '\u{2028}' | '\u{2029}'
}

// The words of each stretch of `text` between dividers, for those that have any.
fn divide(text: Str) -> List<List<Text>> {
  unicode.split_where(fold(text), is_divider).map(words_of).filter(words => not words.is_empty())
}

// The parts of an address as they were typed, without the later ones that repeat its locality.
fn typed_parts(address: Address) -> List<List<Text>> {
  localities =
    (divide(address.locality) + [words_of(address.locality)]).map(words => words.join(""))
  var parts = divide(address.house else "")
  for at, words in divide(address.street) {
    if at == 0 or not localities.has(words.join("")) { parts.push(words) }
  }

  parts
}

// Sets aside the "Flat 3" that a part begins with. Flat Iron Lane is a street, and stays whole.
fn without_flat(words: [Text]) -> [Text] {
  match words {
    [first] if flat_words.has(first) => words[1..]
    [first, second, ..] if flat_words.has(first) and is_number_or_letter(second) => words[2..]
    else => words
  }
}

// A street, a building or a place, with its house number if it has one. Only a number that ends the
// address has no name.
data Part {
  number: List<Text> = [],
  name: List<Text> = [],

  // It's the flat's in "Flat 2/1, Maple Court", but the house's in "Unit 3/12, Elm Street".
  may_be_flat_number: Bool = false,
}

fn Part.is_numbered(self) -> Bool { not @number.is_empty() and not @name.is_empty() }

// Such as the D.C. that ends an address. One letter alone may be a house's.
fn Part.is_initials(self) -> Bool {
  @name.is_empty() and @number.size > 1 and not @number.any(is_house_number)
}

fn parts_of(typed: [List<Text>]) -> List<Part> {
  var parts = List<Part>(), part = Part {}
  for typed_part in typed {
    words = without_flat(typed_part)
    is_only_number = words.all(is_number_or_letter)
    name = if is_only_number { words[words.size..] } else { without_number(words) }
    number = words[..words.size - name.size]
    follows_flat = is_only_number and 0 < words.size < typed_part.size
    if follows_flat and not part.number.is_empty() { continue }  // as in "12, Flat 2/1"

    // Of two numbers, as in "3, 12 Elm Street", it's the second that people give.
    if number.any(is_house_number) { part = Part {} }
    if follows_flat { part.may_be_flat_number = true }
    part.number.extend(number)
    part.name.extend(name)
    if not is_only_number { parts.push(replace(edit part, Part {})) }
  }

  if not part.number.is_empty() { parts.push(part) }
  parts
}

// Leaves out the house numbers that `words` begin with, but never the last word.
fn without_number(words: [Text]) -> [Text] {
  var rest = words
  while rest.size > 1 and is_house_number(rest[0]) { rest = rest[1..] }
  rest
}

// Leaves out the "Apt 3" that a part ends with, unless that's all of it.
fn without_last_flat(words: [Text]) -> [Text] {
  at = words.find_last_where(word => flat_words.has(word)) else return words
  is_flat = 0 < at < words.size - 1 and words[at + 1..].all(is_number_or_letter)
  if is_flat { words[..at] } else { words }
}

// Where the house's own number is in a part, as in "No. 12", "3/12" or "Rose Cottage 12 Mill Lane".
// The number in "Route 66 North" or "London N1 2AB" isn't one.
fn find_house_number(words: [Text]) -> Size? {
  var at = try words.find_where(is_house_number)
  while at + 1 < words.size and is_house_number(words[at + 1]) { at += 1 }

  is_first = words[..at].all(word => is_house_number(word) or number_labels.has(word))
  has_street = words[at + 1..].any(word => is_name(word) and not compass_words.has(word))
  if is_first or has_street { at } else { none }
}

// A typed part, cut down to its house's number and then its street, if it has such a number.
fn bare_parts(typed_part: [Text]) -> List<List<Text>> {
  rest = without_flat(typed_part)

  // `parts_of` knows what the 1 of "Flat 2/1" may be.
  if rest.size == 1 { return [copy typed_part] }

  words = without_last_flat(rest)
  at = find_house_number(words) else return [copy words]

  // The letter is the house's in "12 B Elm Street", but the street's in "12 N Main Street".
  has_letter = words[at + 1..] is [letter, _, _, ..]
    and letter.char_count() == 1
    and not compass_words.has(letter)
  street = if has_letter { at + 2 } else { at + 1 }
  [copy words[at..street], copy words[street..]]
}

// An address's parts as they were typed, and again if they're different once they're cut down.
fn readings_of(typed: [List<Text>]) -> List<List<Part>> {
  var readings: List<List<Part>> = [parts_of(typed)]
  readings.push_unique(parts_of(typed.flat_map(bare_parts)))
  readings
}

// The words by which people know a street: "12 North Main St" is "main street". An agent may have
// put the house's number in the street's field.
fn street_name(street: [Text]) -> [Text] {
  var words = without_number(street)
  if words.size > 2 and compass_words.has(words[0]) { words = words[1..] }
  if words.size > 2 and compass_words.has(words[words.size - 1]) { words = words[..words.size - 1] }
  words
}

// Each of these gives a street away: its name, and the house on it, as in "12 Elm" or "12 North
// Main". Each is returned as its spelling.
fn street_telltales(house: [Text], street: [Text]) -> List<Text> {
  name = street_name(street)
  var found: List<Text> = [spelling(name)]
  if not house.is_empty() and name.size > 1 {
    short_name = name[..name.size - 1]
    found.push(spelling(house + short_name))

    direction = without_number(street)[..1]
    if direction[0] != name[0] {
      for form in forms_of(direction) { found.push(spelling(house + form + short_name)) }
    }
  }

  // In "North Road East", it's the first direction that's part of the name.
  if without_number(street) is [first, second, last] and compass_words.has(last) {
    found.push(spelling([first, second]))
  }

  found.filter(telltale => not telltale.is_empty())
}

// What gives away `house` and `street` when each is read whole, whatever commas are in it.
fn whole_telltales(address: Address) -> List<Text> {
  house: List<Text> = if address.house is some(typed) { [spelling(words_of(typed))] } else { [] }
  street_telltales(house, words_of(address.street)) + house.filter(is_name)
}

fn street_address_words(address: Address) -> List<Text> {
  words_of("{address.house else ""} {address.street}")
}

// A flat with its building, as in "Flat 3, Maple Court" or "12 Elm Street, Apt 3".
fn flat_phrase(typed: [List<Text>]) -> List<Text>? {
  flat = try typed.find_where(words => without_flat(words).size < words.size)
  building = try typed.find_where(words => not without_flat(words).all(is_number_or_letter))
  typed[..max(flat, building) + 1].flat_map(words => words)
}

// The words of a `street` such as "Calle Mayor 12", where a number after its name has to be the
// house's, since it's of one part and no other number comes first.
fn street_before_number(address: Address, readings: [List<Part>]) -> List<Text>? {
  if readings.any(parts => parts.any(part => not part.number.is_empty())) { return none }
  [street] = parts_of(typed_parts(Address { ..address, house: none })) else return none
  if pieces_of(street.name).any(is_house_number) { street.name } else { none }
}

// Words that give an address away.
data Phrase {
  words: List<Text>,
  may_be_place: Bool = false,  // It's just two parts with no number, as "Camden, London" is.
}

// Whether a part's name has a house or a flat run into it, as "Maple Court Apt 3" has.
fn has_house_or_flat(name: [Text]) -> Bool {
  find_house_number(name) is not none or without_last_flat(name).size < name.size
}

// Each numbered part, and each part with the next.
fn phrases_of_parts(parts: [Part]) -> List<Phrase> {
  var phrases = List<Phrase>()
  for at, part in parts {
    if part.is_numbered() { phrases.push(Phrase { words: part.number + part.name }) }
    next = parts.get(at + 1) else break

    // "Rose Cottage, Mill Lane" is enough to find "Rose Cottage, 12 Mill Lane".
    var pairs: List<List<Text>> = [part.name + next.number + next.name]
    if next.is_numbered() { pairs.push(part.name + next.name) }
    may_be_place = (next.number.is_empty() or next.is_initials())
      and not has_house_or_flat(part.name)
      and not has_house_or_flat(next.name)
    for pair in pairs {
      if not part.number.is_empty() { phrases.push(Phrase { words: part.number + pair }) }
      if part.number.is_empty() or part.may_be_flat_number {
        phrases.push(Phrase { words: pair, may_be_place })
      }
    }
  }

  phrases
}

// The phrases that pick out this address from its neighbors: all of it, a flat with its building,
// a numbered part, and a part with the next.
fn phrases_of(address: Address) -> List<Phrase> {
  typed = typed_parts(address)
  readings = readings_of(typed)
  var phrases = readings.flat_map(phrases_of_parts)

  // Parts that may all be places are still the whole address, without the locality that follows.
  if not phrases.is_empty() and phrases.all(phrase => phrase.may_be_place) {
    phrases.push(Phrase { words: typed.flat_map(words => words) })
  }

  whole = street_address_words(address)
  if whole.size > 1
      and (address.house is not none or is_house_number(whole[0]) or readings[0].size > 1) {
    phrases.push(Phrase { words: whole })
  }

  if flat_phrase(typed) is some(flat) { phrases.push(Phrase { words: flat }) }
  if street_before_number(address, readings) is some(street) {
    phrases.push(Phrase { words: street })
  }

  phrases.flat_map(phrase => {
    forms_of(phrase.words).map(words => Phrase { words, may_be_place: phrase.may_be_place })
  })
}

// All of the agency's hidden addresses, which no other listing may give either. There it takes the
// house as well as the street, since a neighbor is free to name the street that they share.
pub type HiddenAddresses {
  sorted: List<Text>,     // their phrases, each with its words run together
  places: Set<Text>,      // those that may be just a place, in every address that has them
  openings: List<Text>,   // Their openings, which are sorted too.
  initials: [Bool; 256],  // Their first bytes. Most are digits, so most words need no search.
}

pub fn HiddenAddresses.new(addresses: [Address]) -> HiddenAddresses {
  claim every address in addresses { result.knows(address) }

  var sorted = List<Text>(), pairs = List<Text>(), initials = [false; 256]
  for at, address in addresses {
    invariant every i in 0..at { has_phrases(sorted + pairs, addresses[i]) }

    if not address.is_hidden { continue }

    // An agency may have over a million phrases, which is too many to keep as lists of words.
    phrases = phrases_of(address)
    for done, phrase in phrases {
      invariant every i in 0..at { has_phrases(sorted + pairs, addresses[i]) }
      invariant every i in 0..done { (sorted + pairs).has(run_together(phrases[i])) }

      initials[phrase.words[0][0]] = true
      letters = run_together(phrase)
      if phrase.may_be_place { pairs.push(letters) } else { sorted.push(letters) }
    }
  }

  // One seller's two parts may be another's whole address.
  var places = Set.of(pairs)
  for letters in sorted { _ = places.swap_remove(letters) }

  sorted.append(pairs)
  sorted.sort()
  sorted.dedup()

  openings = sorted_openings(addresses)
  for opening in openings { initials[opening[0]] = true }
  HiddenAddresses { sorted, places, openings, initials }
}

// Whether each phrase and opening of this address is among those to look for, if it's hidden.
pub spec fn HiddenAddresses.knows(self, address: Address) -> Bool {
  opaque
  has_phrases(@sorted, address) and has_openings(@openings, address)
}

spec fn has_phrases(phrases: [Text], address: Address) -> Bool {
  not address.is_hidden or every phrase in phrases_of(address) { phrases.has(run_together(phrase)) }
}

fn run_together(phrase: Phrase) -> Text { phrase.words.join("") }

fn add_to_spelling(edit spelled: Text, word: Str) {
  follows_digit = spelled.bytes.last() is some(byte) and byte.is_digit()
  if follows_digit and word.bytes.first()?.is_digit() == true { spelled.push(' ') }
  spelled.add(word)
}

// Runs words together, but keeps numbers apart, so that "1, 2 Elm Street" isn't "12 Elm Street".
fn spelling(words: [Text]) -> Text {
  var spelled = ""
  for word in words { add_to_spelling(edit spelled, word) }
  spelled
}

// The phrase that has this spelling, as `run_together` gives it.
fn letters_of(spelled: Str) -> Text { spelled.replace(" ", "") }

fn is_only_numbers(spelled: Str) -> Bool {
  spelled.bytes.all(byte => byte.is_digit() or byte == ' ')
}

// The spelling of `text`, with "5,750" or "5.75" as one number.
fn spelling_by_numbers(text: Str) -> Text {
  folded = fold(text)
  var joined = "", from = 0
  for at in 1..folded.size - 1 {
    if folded[at] is ',' | '.' and folded[at - 1].is_digit() and folded[at + 1].is_digit() {
      joined.add(folded[from..at])
      from = at + 1
    }
  }

  spelling(words_of(joined + folded[from..]))
}

// Whether any of the spellings that were found in `text` is more than a piece of one number there.
fn has_more_than_a_number(text: Str, found: [Text]) -> Bool {
  if found.is_empty() { return false }
  if not found.all(is_only_numbers) { return true }
  spelled = spelling_by_numbers(text)
  Set.of(found).any(numbers => {
    numbers.has(' ') and (spelled.contains(numbers) or not spelled.contains(letters_of(numbers)))
  })
}

// Even a text that's all addresses takes about half as many.
const max_searches_per_word = 8

type Sought = phrases | openings

// The hidden phrases or openings that begin in the first `count` of `words`, or inside another
// that's found. Each is returned in the spelling that it has there. Returns none for words so like
// hidden addresses at every turn that searching them would hold up the export, as "1 1 1 1" can be.
fn HiddenAddresses.found_in(self, words: [Text], count: Size, sought: Sought) -> List<Text>? {
  // What's found can't grow faster than the text, whatever is hidden.
  claim if result is some(found) { found.size <= 8 * words.size }

  sorted = if sought is :openings { @openings[..] } else { @sorted[..] }
  var found = List<Text>(), phrase = "", spelled = "", reach = count, searches = 0
  for start in 0..words.size {
    if start >= reach { break }
    if not @initials[words[start][0]] { continue }
    phrase.clear()
    spelled.clear()
    for last in start..words.size {
      if searches >= max_searches_per_word * words.size { return none }
      searches += 1
      phrase.add(words[last])
      add_to_spelling(edit spelled, words[last])
      key = if sought is :openings { spelled[..] } else { phrase[..] }
      nearest = sorted.get(sorted.partition_point(address => address < key)) else break
      if not nearest.starts_with(key) { break }
      if nearest == key {
        found.push(spelled)
        reach = max(reach, last + 1)
      }
    }
  }

  found
}

// A phrase may run on into the locality, but one that's only given there isn't in the address.
fn HiddenAddresses.found_in_address(self, address: Address, sought: Sought) -> List<Text> {
  forms_of(pieces_of(street_address_words(address))).flat_map(street => {
    words = street + pieces_of(words_of("{address.locality} {address.postcode else ""}"))
    @found_in(words, street.size, sought) else []
  })
}

// The phrases in `others` that only name the place where this listing is, as its locality does.
fn local_places(address: Address, others: HiddenAddresses) -> List<Text> {
  var places = List<Text>()
  for locality in forms_of(pieces_of(words_of(address.locality))) {
    found = others.found_in(locality, locality.size, :phrases) else continue
    places.append(found.filter(spelled => others.places.has(letters_of(spelled))))
  }

  if places.is_empty() or not address.is_hidden { return places }

  // Its own hidden address is in `others` too, and its locality is no excuse for giving that.
  secrets = Set.of(phrases_of(address).map(run_together))
  places.filter(place => not secrets.has(letters_of(place)))
}

// What a listing may say though it's in `others`, since its own locality, postcode or shown address
// has those words too.
fn own_phrases(address: Address, others: HiddenAddresses) -> List<Text> {
  // A postcode such as N1 2AB reads as a numbered part, if it was typed in a hidden `street`.
  postcode = words_of(address.postcode else "")
  var own: List<Text> = if postcode.any(is_name) { [] } else { [spelling(postcode)] }
  own.append(local_places(address, others))
  if address.is_hidden { return own }

  own.append(others.found_in_address(address, :phrases))
  own + phrases_of(address).map(phrase => spelling(phrase.words))
}

fn decoded_line(line: Line) -> Line { Line.of(escapes.decode(line)) else line }

// The address, and again if its cells read differently once they're decoded. A listing would
// otherwise be held for showing its own, if that was pasted.
fn exported_forms(address: Address) -> List<Address> {
  var decoded = copy address
  decoded.locality = decoded_line(address.locality)
  if not address.is_hidden {
    decoded.house = address.house.map(decoded_line)
    decoded.street = decoded_line(address.street)
  }

  if decoded == address { [address] } else { [address, decoded] }
}

// What one listing's advert mustn't say.
pub type Screen {
  pub readonly hidden_street: Text?,
  // Their words are run together, so that punctuation makes no difference.
  telltales: List<Text> = [],
  numbers: List<Text> = [],      // The spellings of those that have no letters, such as "5 75".
  short_parts: List<Text> = [],  // Such as IL. They're in too many words, so only count as one.
  others: read HiddenAddresses,
  own: Set<Text>,  // What this seller shows as their own, as in the same building or another town.
  own_openings: Set<Text> = Set(),
}

pub fn Screen.new(address: Address, others: HiddenAddresses) -> Screen {
  claim if address.is_hidden { result.hidden_street == address.street }

  forms = exported_forms(address)
  own = Set.of(forms.flat_map(form => own_phrases(form, others)))
  if not address.is_hidden {
    openings = Set.of(forms.flat_map(form => own_openings(form, others)))
    return Screen { hidden_street: none, others, own, own_openings: openings }
  }

  // A part that was cut down needs its number, or "Garden Flat 2" would hide the word garden.
  readings = readings_of(typed_parts(address))
  var parts = readings[0] + readings[1..].flat_map(cut => cut.filter(part => part.is_numbered()))
  if street_before_number(address, readings) is some(street)
      and street.find_where(is_house_number) is some(at) {
    parts.push(Part { name: copy street[..at] })
  }

  of_parts = parts.flat_map(part => street_telltales(part.number, part.name))
  var telltales = whole_telltales(address) + openings_of(address).map(spelling)
  for telltale in of_parts {
    if letters_of(telltale).size > 2 { telltales.push_unique(telltale) }
  }

  Screen {
    hidden_street: address.street,
    telltales: telltales.filter(telltale => not is_only_numbers(telltale)).map(letters_of),
    numbers: telltales.filter(is_only_numbers),
    short_parts: of_parts.filter(telltale => telltale.size <= 2 and not is_only_numbers(telltale)),
    others,
    own,
  }
}

pub fn Screen.is_revealed_by(self, text: Str) -> Bool {
  claim if @hidden_street is some(street) and text.contains(street) { result }

  if @is_revealed_as_written(text) { return true }
  decoded = escapes.decode(text)
  decoded != text and @is_revealed_as_written(decoded)
}

fn Screen.is_revealed_as_written(self, text: Str) -> Bool {
  claim if @hidden_street is some(street) and text.contains(street) { result }

  if @hidden_street is some(street) and text.contains(street) { return true }
  words = words_of(text)
  letters = words.join("")
  if @telltales.any(telltale => letters.contains(telltale)) { return true }
  if @short_parts.any(part => words.has(part)) { return true }

  // A text that can't be searched can't be shown to be safe.
  pieces = pieces_of(words)
  phrases = @others.found_in(pieces, pieces.size, :phrases) else return true
  openings = @others.found_in(pieces, pieces.size, :openings) else return true
  var found = phrases.filter(phrase => not @own.has(phrase))
  found.append(openings.filter(opening => not @own_openings.has(opening)))
  if not @numbers.is_empty() {
    spelled = spelling(words)
    found.append(@numbers.filter(numbers => spelled.contains(numbers)))
  }

  has_more_than_a_number(text, found)
}
