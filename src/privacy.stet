// Recognizes a hidden street address in free text. It errs towards finding one, since a false alarm
// costs a sentence, and a miss can't be taken back.
import ./listing { Address, Line }
import ./privacy/escapes
import ./privacy/folding { compass_words, fold, forms_of, pieces_of, words_of }
import ./privacy/joining { add_to_spelling, is_only_numbers, letters_of, spelling }
import ./privacy/openings { openings_of, spelled_openings }
import ./privacy/parts {
  is_house_number, is_name, Part, readings_of, street_address_words, street_before_number,
  typed_parts, without_number,
}
import ./privacy/phrases { phrases_of, run_together }

// Raise this when more is screened, so that exports which are already staged are screened again.
pub const screen_version = 3

// The words by which people know a street: "12 North Main St" is "main street". An agent may have
// put the house's number in the street's field.
fn street_name(street: [Text]) -> [Text] {
  var words = without_number(street)
  if words.size > 2 and compass_words.has(words[0]) { words = words[1..] }
  if words.size > 2 and compass_words.has(words[words.size - 1]) { words = words[..words.size - 1] }
  words
}

// Each of these gives a street away: its name, and the house on it, as in "12 Elm" or "12 North
// Main". Each is returned as its spelling.
fn street_telltales(house: [Text], street: [Text]) -> List<Text> {
  name = street_name(street)
  var found: List<Text> = [spelling(name)]
  if not house.is_empty() and name.size > 1 {
    short_name = name[..name.size - 1]
    found.push(spelling(house + short_name))

    direction = without_number(street)[..1]
    if direction[0] != name[0] {
      for form in forms_of(direction) { found.push(spelling(house + form + short_name)) }
    }
  }

  // In "North Road East", it's the first direction that's part of the name.
  if without_number(street) is [first, second, last] and compass_words.has(last) {
    found.push(spelling([first, second]))
  }

  found.filter(telltale => not telltale.is_empty())
}

// What gives away `house` and `street` when each is read whole, whatever commas are in it.
fn whole_telltales(address: Address) -> List<Text> {
  house: List<Text> = if address.house is some(typed) { [spelling(words_of(typed))] } else { [] }
  street_telltales(house, words_of(address.street)) + house.filter(is_name)
}

// All of the agency's hidden addresses, which no other listing may give either. There it takes the
// house as well as the street, since a neighbor is free to name the street that they share.
pub type HiddenAddresses {
  sorted: List<Text>,     // their phrases, each with its words run together
  places: Set<Text>,      // those that may be just a place, in every address that has them
  openings: List<Text>,   // Their openings, which are sorted too.
  initials: [Bool; 256],  // Their first bytes. Most are digits, so most words need no search.
}

pub fn HiddenAddresses.new(addresses: [Address]) -> HiddenAddresses {
  claim every address in addresses { result.knows(address) }

  var sorted = List<Text>(), pairs = List<Text>(), initials = [false; 256]
  for at, address in addresses {
    invariant every i in 0..at { has_phrases(sorted + pairs, addresses[i]) }

    if not address.is_hidden { continue }

    // An agency may have over a million phrases, which is too many to keep as lists of words.
    phrases = phrases_of(address)
    for done, phrase in phrases {
      invariant every i in 0..at { has_phrases(sorted + pairs, addresses[i]) }
      invariant every i in 0..done { (sorted + pairs).has(run_together(phrases[i])) }

      initials[phrase.words[0][0]] = true
      letters = run_together(phrase)
      if phrase.may_be_place { pairs.push(letters) } else { sorted.push(letters) }
    }
  }

  // One seller's two parts may be another's whole address.
  var places = Set.of(pairs)
  for letters in sorted { _ = places.swap_remove(letters) }

  sorted.append(pairs)
  sorted.sort()
  sorted.dedup()

  openings = sorted_openings(addresses)
  for opening in openings { initials[opening[0]] = true }
  HiddenAddresses { sorted, places, openings, initials }
}

// Whether each phrase and opening of this address is among those to look for, if it's hidden.
pub spec fn HiddenAddresses.knows(self, address: Address) -> Bool {
  opaque
  has_phrases(@sorted, address) and has_openings(@openings, address)
}

spec fn has_phrases(phrases: [Text], address: Address) -> Bool {
  not address.is_hidden or every phrase in phrases_of(address) { phrases.has(run_together(phrase)) }
}

// The spelling of `text`, with "5,750" or "5.75" as one number.
fn spelling_by_numbers(text: Str) -> Text {
  folded = fold(text)
  var joined = "", from = 0
  for at in 1..folded.size - 1 {
    if folded[at] is ',' | '.' and folded[at - 1].is_digit() and folded[at + 1].is_digit() {
      joined.add(folded[from..at])
      from = at + 1
    }
  }

  spelling(words_of(joined + folded[from..]))
}

// Whether any of the spellings that were found in `text` is more than a piece of one number there.
fn has_more_than_a_number(text: Str, found: [Text]) -> Bool {
  if found.is_empty() { return false }
  if not found.all(is_only_numbers) { return true }
  spelled = spelling_by_numbers(text)
  Set.of(found).any(numbers => {
    numbers.has(' ') and (spelled.contains(numbers) or not spelled.contains(letters_of(numbers)))
  })
}

// Even a text that's all addresses takes about half as many.
const max_searches_per_word = 8

type Sought = phrases | openings

// The hidden phrases or openings that begin in the first `count` of `words`, or inside another
// that's found. Each is returned in the spelling that it has there. Returns none for words so like
// hidden addresses at every turn that searching them would hold up the export, as "1 1 1 1" can be.
fn HiddenAddresses.found_in(self, words: [Text], count: Size, sought: Sought) -> List<Text>? {
  // What's found can't grow faster than the text, whatever is hidden.
  claim if result is some(found) { found.size <= 8 * words.size }

  sorted = if sought is :openings { @openings[..] } else { @sorted[..] }
  var found = List<Text>(), phrase = "", spelled = "", reach = count, searches = 0
  for start in 0..words.size {
    if start >= reach { break }
    if not @initials[words[start][0]] { continue }
    phrase.clear()
    spelled.clear()
    for last in start..words.size {
      if searches >= max_searches_per_word * words.size { return none }
      searches += 1
      phrase.add(words[last])
      add_to_spelling(edit spelled, words[last])
      key = if sought is :openings { spelled[..] } else { phrase[..] }
      nearest = sorted.get(sorted.partition_point(address => address < key)) else break
      if not nearest.starts_with(key) { break }
      if nearest == key {
        found.push(spelled)
        reach = max(reach, last + 1)
      }
    }
  }

  found
}

// A phrase may run on into the locality, but one that's only given there isn't in the address.
fn HiddenAddresses.found_in_address(self, address: Address, sought: Sought) -> List<Text> {
  forms_of(pieces_of(street_address_words(address))).flat_map(street => {
    words = street + pieces_of(words_of("{address.locality} {address.postcode else ""}"))
    @found_in(words, street.size, sought) else []
  })
}

// The phrases in `others` that only name the place where this listing is, as its locality does.
fn local_places(address: Address, others: HiddenAddresses) -> List<Text> {
  var places = List<Text>()
  for locality in forms_of(pieces_of(words_of(address.locality))) {
    found = others.found_in(locality, locality.size, :phrases) else continue
    places.append(found.filter(spelled => others.places.has(letters_of(spelled))))
  }

  if places.is_empty() or not address.is_hidden { return places }

  // Its own hidden address is in `others` too, and its locality is no excuse for giving that.
  secrets = Set.of(phrases_of(address).map(run_together))
  places.filter(place => not secrets.has(letters_of(place)))
}

// What a listing may say though it's in `others`, since its own locality, postcode or shown address
// has those words too.
fn own_phrases(address: Address, others: HiddenAddresses) -> List<Text> {
  // A postcode such as N1 2AB reads as a numbered part, if it was typed in a hidden `street`.
  postcode = words_of(address.postcode else "")
  var own: List<Text> = if postcode.any(is_name) { [] } else { [spelling(postcode)] }
  own.append(local_places(address, others))
  if address.is_hidden { return own }

  own.append(others.found_in_address(address, :phrases))
  own + phrases_of(address).map(phrase => spelling(phrase.words))
}

fn decoded_line(line: Line) -> Line { Line.of(escapes.decode(line)) else line }

// The address, and again if its cells read differently once they're decoded. A listing would
// otherwise be held for showing its own, if that was pasted.
fn exported_forms(address: Address) -> List<Address> {
  var decoded = copy address
  decoded.locality = decoded_line(address.locality)
  if not address.is_hidden {
    decoded.house = address.house.map(decoded_line)
    decoded.street = decoded_line(address.street)
  }

  if decoded == address { [address] } else { [address, decoded] }
}

// What one listing's advert mustn't say.
pub type Screen {
  pub readonly hidden_street: Text?,
  // Their words are run together, so that punctuation makes no difference.
  telltales: List<Text> = [],
  numbers: List<Text> = [],      // The spellings of those that have no letters, such as "5 75".
  short_parts: List<Text> = [],  // Such as IL. They're in too many words, so only count as one.
  others: read HiddenAddresses,
  own: Set<Text>,  // What this seller shows as their own, as in the same building or another town.
  own_openings: Set<Text> = Set(),
}

pub fn Screen.new(address: Address, others: HiddenAddresses) -> Screen {
  claim if address.is_hidden { result.hidden_street == address.street }

  forms = exported_forms(address)
  own = Set.of(forms.flat_map(form => own_phrases(form, others)))
  if not address.is_hidden {
    openings = Set.of(forms.flat_map(form => own_openings(form, others)))
    return Screen { hidden_street: none, others, own, own_openings: openings }
  }

  // A part that was cut down needs its number, or "Garden Flat 2" would hide the word garden.
  readings = readings_of(typed_parts(address))
  var parts = readings[0] + readings[1..].flat_map(cut => cut.filter(part => part.is_numbered()))
  if street_before_number(address, readings) is some(street)
      and street.find_where(is_house_number) is some(at) {
    parts.push(Part { name: copy street[..at] })
  }

  of_parts = parts.flat_map(part => street_telltales(part.number, part.name))
  var telltales = whole_telltales(address) + openings_of(address).map(spelling)
  for telltale in of_parts {
    if letters_of(telltale).size > 2 { telltales.push_unique(telltale) }
  }

  Screen {
    hidden_street: address.street,
    telltales: telltales.filter(telltale => not is_only_numbers(telltale)).map(letters_of),
    numbers: telltales.filter(is_only_numbers),
    short_parts: of_parts.filter(telltale => telltale.size <= 2 and not is_only_numbers(telltale)),
    others,
    own,
  }
}

pub fn Screen.is_revealed_by(self, text: Str) -> Bool {
  claim if @hidden_street is some(street) and text.contains(street) { result }

  if @is_revealed_as_written(text) { return true }
  decoded = escapes.decode(text)
  decoded != text and @is_revealed_as_written(decoded)
}

fn Screen.is_revealed_as_written(self, text: Str) -> Bool {
  claim if @hidden_street is some(street) and text.contains(street) { result }

  if @hidden_street is some(street) and text.contains(street) { return true }
  words = words_of(text)
  letters = words.join("")
  if @telltales.any(telltale => letters.contains(telltale)) { return true }
  if @short_parts.any(part => words.has(part)) { return true }

  // A text that can't be searched can't be shown to be safe.
  pieces = pieces_of(words)
  phrases = @others.found_in(pieces, pieces.size, :phrases) else return true
  openings = @others.found_in(pieces, pieces.size, :openings) else return true
  var found = phrases.filter(phrase => not @own.has(phrase))
  found.append(openings.filter(opening => not @own_openings.has(opening)))
  if not @numbers.is_empty() {
    spelled = spelling(words)
    found.append(@numbers.filter(numbers => spelled.contains(numbers)))
  }

  has_more_than_a_number(text, found)
}

// Those of each hidden address.
fn sorted_openings(addresses: [Address]) -> List<Text> {
  claim every address in addresses { has_openings(result, address) }

  var openings = List<Text>()
  for address in addresses {
    if address.is_hidden { openings.append(spelled_openings(address)) }
  }

  openings.sort()
  openings
}

spec fn has_openings(openings: [Text], address: Address) -> Bool {
  not address.is_hidden or every opening in spelled_openings(address) { openings.has(opening) }
}

// The openings that a listing may give though they're in `others`, if it shows this address.
fn own_openings(address: Address, others: HiddenAddresses) -> List<Text> {
  others.found_in_address(address, :openings) + spelled_openings(address)
}
