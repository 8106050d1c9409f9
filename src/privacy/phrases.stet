// An address's phrases are the runs of words that pick it out from its neighbors.
import ../listing { Address }
import ./folding { forms_of }
import ./joining { Letters }
import ./parts {
  find_house_number, is_house_number, is_number_or_letter, Part, readings_of, street_address_words,
  street_before_number, typed_parts, without_flat, without_last_flat,
}

// Words that give an address away.
pub data Phrase {
  words: List<Text>,
  may_be_place: Bool = false,  // It's just two parts with no number, as "Camden, London" is.
}

// The phrases that pick out this address from its neighbors: all of it, a flat with its building,
// a numbered part, and a part with the next.
pub fn phrases_of(address: Address) -> List<Phrase> {
  typed = typed_parts(address)
  readings = readings_of(typed)
  var phrases = readings.flat_map(phrases_of_parts)

  // Parts that may all be places are still the whole address, without the locality that follows.
  if not phrases.is_empty() and phrases.all(phrase => phrase.may_be_place) {
    phrases.push(Phrase { words: typed.flat_map(words => words) })
  }

  whole = street_address_words(address)
  if whole.size > 1
      and (address.house is not none or is_house_number(whole[0]) or readings[0].size > 1) {
    phrases.push(Phrase { words: whole })
  }

  if flat_phrase(typed) is some(flat) { phrases.push(Phrase { words: flat }) }
  if street_before_number(address, readings) is some(street) {
    phrases.push(Phrase { words: street })
  }

  in_all_forms(phrases)
}

fn in_all_forms(phrases: [Phrase]) -> List<Phrase> {
  var found = List<Phrase>()
  for phrase in phrases {
    forms = forms_of(phrase.words)
    for words in take forms {
      found.push(Phrase { words, may_be_place: phrase.may_be_place })
    }
  }

  found
}

// Each numbered part, and each part with the next.
fn phrases_of_parts(parts: [Part]) -> List<Phrase> {
  var phrases = List<Phrase>()
  for at, part in parts {
    if part.is_numbered() { phrases.push(Phrase { words: part.number + part.name }) }
    next = parts.get(at + 1) else break

    // "Rose Cottage, Mill Lane" is enough to find "Rose Cottage, 12 Mill Lane".
    var pairs: List<List<Text>> = [part.name + next.number + next.name]
    if next.is_numbered() { pairs.push(part.name + next.name) }
    may_be_place = (next.number.is_empty() or next.is_initials())
      and not has_house_or_flat(part.name)
      and not has_house_or_flat(next.name)
    for pair in pairs {
      if not part.number.is_empty() { phrases.push(Phrase { words: part.number + pair }) }
      if part.number.is_empty() or part.may_be_flat_number {
        phrases.push(Phrase { words: pair, may_be_place })
      }
    }
  }

  phrases
}

// Whether a part's name has a house or a flat run into it, as "Maple Court Apt 3" has.
fn has_house_or_flat(name: [Text]) -> Bool {
  find_house_number(name) is not none or without_last_flat(name).size < name.size
}

// A flat with its building, as in "Flat 3, Maple Court" or "12 Elm Street, Apt 3".
fn flat_phrase(typed: [List<Text>]) -> List<Text>? {
  flat = try typed.find_where(words => without_flat(words).size < words.size)
  building = try typed.find_where(words => not without_flat(words).all(is_number_or_letter))
  typed[..max(flat, building) + 1].flat_map(words => words)
}

pub fn Phrase.letters(self) -> Letters { Letters.from_words(@words) }
