// Gathers the phrases and openings of all of the agency's hidden addresses, once for each export.
import ../listing { Address }
import ./index { Index, Initials }
import ./joining { Letters, Spelling }
import ./openings { spelled_openings }
import ./phrases { phrases_of }

pub type HiddenAddresses {
  pub readonly phrases: Index<Letters>,
  pub readonly openings: Index<Spelling>,
  places: Set<Text>,  // by their letters
}

pub fn HiddenAddresses.new(addresses: [Address]) -> HiddenAddresses {
  claim every address in addresses { result.knows(address) }

  // Each word that's tried counts towards a search's limit. So giving each index only its own
  // initials would change which texts pass that.
  var initials = [false; 256]
  (phrases, places) = phrases_and_places(addresses, edit initials)
  openings = all_openings(addresses)
  for opening in openings { initials[opening[0]] = true }
  HiddenAddresses { phrases: Index(phrases, initials), openings: Index(openings, initials), places }
}

// Whether this phrase may be just a place, in every address that has it.
pub fn HiddenAddresses.is_place(self, phrase: Letters) -> Bool { @places.has(phrase.text()) }

// Whether each phrase and opening of this address is among those to look for, if it's hidden.
pub spec fn HiddenAddresses.knows(self, address: Address) -> Bool {
  opaque
  has_phrases(@phrases.sorted, address) and has_openings(@openings.sorted, address)
}

// The letters of each hidden address's phrases, and of those that may be just a place. Their
// initials are marked on the way, since a second pass over so many is slow.
fn phrases_and_places(addresses: [Address], edit initials: Initials) -> (List<Text>, Set<Text>) {
  claim every address in addresses { has_phrases(result.0, address) }

  var certain = List<Text>(), doubtful = List<Text>()
  for at, address in addresses {
    if not address.is_hidden { continue }

    // An agency may have over a million phrases, which is too many to keep as lists of words.
    found = phrases_of(address)
    for done, phrase in found {
      invariant every i in 0..at { has_phrases(certain + doubtful, addresses[i]) }
      invariant every i in 0..done { (certain + doubtful).has(Text(found[i].letters())) }

      letters = Text(phrase.letters())
      initials[letters[0]] = true
      if phrase.may_be_place { doubtful.push(letters) } else { certain.push(letters) }
    }
  }

  // One seller's two parts may be another's whole address.
  var places = Set.of(doubtful)
  for letters in certain { _ = places.swap_remove(letters) }

  certain.append(doubtful)
  (certain, places)
}

// The spellings of each hidden address's openings.
fn all_openings(addresses: [Address]) -> List<Text> {
  claim every address in addresses { has_openings(result, address) }

  var found = List<Text>()
  for address in addresses {
    if address.is_hidden {
      found.append(spelled_openings(address).map(opening => Text(opening)))
    }
  }

  found
}

spec fn has_phrases(known: [Text], address: Address) -> Bool {
  not address.is_hidden or every phrase in phrases_of(address) { known.has(Text(phrase.letters())) }
}

spec fn has_openings(known: [Text], address: Address) -> Bool {
  not address.is_hidden or every opening in spelled_openings(address) { known.has(Text(opening)) }
}
