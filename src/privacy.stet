// Recognizes a hidden street address in free text. It errs towards finding one, since a false alarm
// costs a sentence, and a miss can't be taken back.
import ./listing { Address, Line }
import ./privacy/escapes
import ./privacy/folding { forms_of, pieces_of, words_of }
import ./privacy/joining { Letters, Spelling }
import ./privacy/numbers { has_more_than_a_number }
import ./privacy/openings { spelled_openings }
import ./privacy/parts { is_name, street_address_words }
import ./privacy/phrases { phrases_of }
import ./privacy/telltales { Telltales }

// Raise this when more is screened, so that exports which are already staged are screened again.
pub const screen_version = 3

// All of the agency's hidden addresses, which no other listing may give either. There it takes the
// house as well as the street, since a neighbor is free to name the street that they share.
pub type HiddenAddresses {
  sorted: List<Text>,     // their phrases, each with its words run together
  places: Set<Text>,      // those that may be just a place, in every address that has them
  openings: List<Text>,   // Their openings, which are sorted too.
  initials: [Bool; 256],  // Their first bytes. Most are digits, so most words need no search.
}

pub fn HiddenAddresses.new(addresses: [Address]) -> HiddenAddresses {
  claim every address in addresses { result.knows(address) }

  var sorted = List<Text>(), pairs = List<Text>(), initials = [false; 256]
  for at, address in addresses {
    invariant every i in 0..at { has_phrases(sorted + pairs, addresses[i]) }

    if not address.is_hidden { continue }

    // An agency may have over a million phrases, which is too many to keep as lists of words.
    phrases = phrases_of(address)
    for done, phrase in phrases {
      invariant every i in 0..at { has_phrases(sorted + pairs, addresses[i]) }
      invariant every i in 0..done { (sorted + pairs).has(phrases[i].letters().text) }

      initials[phrase.words[0][0]] = true
      letters = phrase.letters().text
      if phrase.may_be_place { pairs.push(letters) } else { sorted.push(letters) }
    }
  }

  // One seller's two parts may be another's whole address.
  var places = Set.of(pairs)
  for letters in sorted { _ = places.swap_remove(letters) }

  sorted.append(pairs)
  sorted.sort()
  sorted.dedup()

  openings = sorted_openings(addresses)
  for opening in openings { initials[opening[0]] = true }
  HiddenAddresses { sorted, places, openings, initials }
}

// Whether each phrase and opening of this address is among those to look for, if it's hidden.
pub spec fn HiddenAddresses.knows(self, address: Address) -> Bool {
  opaque
  has_phrases(@sorted, address) and has_openings(@openings, address)
}

spec fn has_phrases(phrases: [Text], address: Address) -> Bool {
  not address.is_hidden
    or every phrase in phrases_of(address) { phrases.has(phrase.letters().text) }
}

// Even a text that's all addresses takes about half as many.
const max_searches_per_word = 8

type Sought = phrases | openings

// The hidden phrases or openings that begin in the first `count` of `words`, or inside another
// that's found. Each is returned in the spelling that it has there. Returns none for words so like
// hidden addresses at every turn that searching them would hold up the export, as "1 1 1 1" can be.
fn HiddenAddresses.found_in(self, words: [Text], count: Size, sought: Sought) -> List<Spelling>? {
  // What's found can't grow faster than the text, whatever is hidden.
  claim if result is some(found) { found.size <= 8 * words.size }

  sorted = if sought is :openings { @openings[..] } else { @sorted[..] }
  var found = List<Spelling>()
  var phrase = Letters([])
  var spelled = Spelling([])
  var reach = count
  var searches = 0
  for start in 0..words.size {
    if start >= reach { break }
    if not @initials[words[start][0]] { continue }
    phrase.clear()
    spelled.clear()
    for last in start..words.size {
      if searches >= max_searches_per_word * words.size { return none }
      searches += 1
      phrase.add(words[last])
      spelled.add(words[last])
      key = if sought is :openings { spelled.text[..] } else { phrase.text[..] }
      nearest = sorted.get(sorted.partition_point(address => address < key)) else break
      if not nearest.starts_with(key) { break }
      if nearest == key {
        found.push(spelled)
        reach = max(reach, last + 1)
      }
    }
  }

  found
}

// A phrase may run on into the locality, but one that's only given there isn't in the address.
fn HiddenAddresses.found_in_address(self, address: Address, sought: Sought) -> List<Spelling> {
  forms_of(pieces_of(street_address_words(address))).flat_map(street => {
    words = street + pieces_of(words_of("{address.locality} {address.postcode else ""}"))
    @found_in(words, street.size, sought) else []
  })
}

// The phrases in `others` that only name the place where this listing is, as its locality does.
fn local_places(address: Address, others: HiddenAddresses) -> List<Spelling> {
  var places = List<Spelling>()
  for locality in forms_of(pieces_of(words_of(address.locality))) {
    found = others.found_in(locality, locality.size, :phrases) else continue
    places.append(found.filter(spelled => others.places.has(spelled.letters().text)))
  }

  if places.is_empty() or not address.is_hidden { return places }

  // Its own hidden address is in `others` too, and its locality is no excuse for giving that.
  secrets = Set.of(phrases_of(address).map(phrase => phrase.letters()))
  places.filter(place => not secrets.has(place.letters()))
}

// What a listing may say though it's in `others`, since its own locality, postcode or shown address
// has those words too.
fn own_phrases(address: Address, others: HiddenAddresses) -> List<Spelling> {
  // A postcode such as N1 2AB reads as a numbered part, if it was typed in a hidden `street`.
  postcode = words_of(address.postcode else "")
  var own: List<Spelling> = if postcode.any(is_name) { [] } else { [Spelling(postcode)] }
  own.append(local_places(address, others))
  if address.is_hidden { return own }

  own.append(others.found_in_address(address, :phrases))
  own + phrases_of(address).map(phrase => Spelling(phrase.words))
}

fn decoded_line(line: Line) -> Line { Line.of(escapes.decode(line)) else line }

// The address, and again if its cells read differently once they're decoded. A listing would
// otherwise be held for showing its own, if that was pasted.
fn exported_forms(address: Address) -> List<Address> {
  var decoded = copy address
  decoded.locality = decoded_line(address.locality)
  if not address.is_hidden {
    decoded.house = address.house.map(decoded_line)
    decoded.street = decoded_line(address.street)
  }

  if decoded == address { [address] } else { [address, decoded] }
}

// What one listing's advert mustn't say.
pub type Screen {
  pub readonly hidden_street: Text?,
  telltales: Telltales,
  others: read HiddenAddresses,
  // What this seller shows as their own, as in the same building or another town.
  own: Set<Spelling>,
  own_openings: Set<Spelling> = Set(),
}

pub fn Screen.new(address: Address, others: HiddenAddresses) -> Screen {
  claim if address.is_hidden { result.hidden_street == address.street }

  forms = exported_forms(address)
  own = Set.of(forms.flat_map(form => own_phrases(form, others)))
  if not address.is_hidden {
    openings = Set.of(forms.flat_map(form => own_openings(form, others)))
    return Screen {
      hidden_street: none,
      telltales: Telltales(address),
      others,
      own,
      own_openings: openings,
    }
  }

  Screen { hidden_street: address.street, telltales: Telltales(address), others, own }
}

pub fn Screen.is_revealed_by(self, text: Str) -> Bool {
  claim if @hidden_street is some(street) and text.contains(street) { result }

  if @is_revealed_as_written(text) { return true }
  decoded = escapes.decode(text)
  decoded != text and @is_revealed_as_written(decoded)
}

fn Screen.is_revealed_as_written(self, text: Str) -> Bool {
  claim if @hidden_street is some(street) and text.contains(street) { result }

  if @hidden_street is some(street) and text.contains(street) { return true }
  words = words_of(text)
  if @telltales.has_name_in(words) { return true }

  // A text that can't be searched can't be shown to be safe.
  pieces = pieces_of(words)
  phrases = @others.found_in(pieces, pieces.size, :phrases) else return true
  openings = @others.found_in(pieces, pieces.size, :openings) else return true
  var found = phrases.filter(phrase => not @own.has(phrase))
  found.append(openings.filter(opening => not @own_openings.has(opening)))
  found.append(@telltales.numbers_in(words))
  has_more_than_a_number(text, found)
}

// Those of each hidden address.
fn sorted_openings(addresses: [Address]) -> List<Text> {
  claim every address in addresses { has_openings(result, address) }

  var openings = List<Text>()
  for address in addresses {
    if address.is_hidden {
      openings.append(spelled_openings(address).map(opening => opening.text))
    }
  }

  openings.sort()
  openings
}

spec fn has_openings(openings: [Text], address: Address) -> Bool {
  not address.is_hidden or every opening in spelled_openings(address) { openings.has(opening.text) }
}

// The openings that a listing may give though they're in `others`, if it shows this address.
fn own_openings(address: Address, others: HiddenAddresses) -> List<Spelling> {
  others.found_in_address(address, :openings) + spelled_openings(address)
}
