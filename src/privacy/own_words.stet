// What a listing may say though a hidden address has it, because its own address has those words
// too. It may be in the same building, in the same district, or at the same number in another town.
import ../listing { Address, Line }
import ./escapes
import ./folding { forms_of, pieces_of, words_of }
import ./hidden_addresses { HiddenAddresses }
import ./index { Index }
import ./joining { Joined, Spelling }
import ./openings { spelled_openings }
import ./parts { is_name, street_address_words }
import ./phrases { phrases_of }

// The phrases that are in the listing's own postcode, locality or shown address.
pub fn own_phrases(address: Address, hidden: HiddenAddresses) -> Set<Spelling> {
  var own = List<Spelling>()
  for form in exported_forms(address) {
    // A postcode such as N1 2AB reads as a numbered part, if it was typed in a hidden `street`.
    postcode = words_of(form.postcode else "")
    if not postcode.any(is_name) { own.push(Spelling.from_words(postcode)) }
    own.append(local_places(form, hidden))
    if form.is_hidden { continue }

    own.append(found_in_address(form, hidden.phrases))
    own.append(phrases_of(form).map(phrase => Spelling.from_words(phrase.words)))
  }

  Set.of(own)
}

// The openings that are in the listing's own shown address.
pub fn own_openings(address: Address, hidden: HiddenAddresses) -> Set<Spelling> {
  if address.is_hidden { return Set() }
  forms = exported_forms(address)
  Set.of(forms.flat_map(form => found_in_address(form, hidden.openings) + spelled_openings(form)))
}

// A giveaway may run on into the locality, but one that's only given there isn't in the address.
fn found_in_address<Form: Joined>(address: Address, sought: Index<Form>) -> List<Spelling> {
  forms_of(pieces_of(street_address_words(address))).flat_map(street => {
    words = street + pieces_of(words_of("{address.locality} {address.postcode else ""}"))
    sought.found_in(words, street.size) else []
  })
}

// The hidden phrases that only name the place where this listing is, as its locality does.
fn local_places(address: Address, hidden: HiddenAddresses) -> List<Spelling> {
  var places = List<Spelling>()
  for locality in forms_of(pieces_of(words_of(address.locality))) {
    found = hidden.phrases.found_in(locality, locality.size) else continue
    places.append(found.filter(phrase => hidden.is_place(phrase.letters())))
  }

  if places.is_empty() or not address.is_hidden { return places }

  // Its own address is among the hidden ones, and its locality is no excuse for giving that.
  secrets = Set.of(phrases_of(address).map(phrase => phrase.letters()))
  places.filter(place => not secrets.has(place.letters()))
}

// The address, and again if its cells read differently once they're decoded. A listing would
// otherwise be held for showing its own, if that was pasted.
fn exported_forms(address: Address) -> List<Address> {
  var decoded = copy address
  decoded.locality = decoded_line(address.locality)
  if not address.is_hidden {
    decoded.house = address.house.map(decoded_line)
    decoded.street = decoded_line(address.street)
  }

  if decoded == address { [address] } else { [address, decoded] }
}

fn decoded_line(line: Line) -> Line { Line.of(escapes.decode(line)) else line }
