// An address's opening is its number with the first two words of its street. That gives it away,
// and can be found without knowing where the street's name ends.
import unicode
import ../listing { Address }
import ./folding { fold, forms_of, is_in_word, long_forms, typed_words, words_of }
import ./joining { Spelling }
import ./parts { is_divider, is_house_number, is_number_or_letter, without_flat, without_last_flat }

// Apostrophes, and the vowel signs of Hindi or Tamil. `words_of` divides a word at these.
fn joins_word(char: Char) -> Bool {
  char is '\'' | '’' or unicode.category(char) is :spacing_mark
}

// The words of a folded text as a reader would count them, so "king's" and "s.w." are one each.
fn whole_words(text: Str) -> List<Text> {
  var found = List<Text>()
  for stretch in unicode.words(text) {
    words = unicode
      .split_where(stretch, char => not is_in_word(char) and not joins_word(char))
      .map(word => Text(unicode.trim_where(word, char => not is_in_word(char))))
      .filter(word => not word.is_empty())
    are_initials = words.size > 1 and words.all(word => word.size == 1 and word[0].is_letter())
    if are_initials { found.push(words.join(".")) } else { found.append(words) }
  }

  found
}

// The whole words of `house` or `street`, without its flats. The last number of "Top Flat 12" or
// "Unit 3/12" may be the flat's or the house's, so only `with_doubtful` has it.
data FlatsAside { certain: List<Text> = [], with_doubtful: List<Text> = [] }

fn set_flats_aside(text: Str) -> FlatsAside {
  var left = FlatsAside {}
  for part in unicode.split_where(fold(text), is_divider).map(whole_words) {
    rest = without_flat(part)
    left.with_doubtful.extend(rest)
    is_all_flat = rest.size < part.size and rest.all(is_number_or_letter)
    if not is_all_flat { left.certain.extend(without_last_flat(rest)) }
  }

  left
}

// The last number in `house`, if it has one, and that again with the letter of a "12-B".
fn last_number(house: [Text]) -> List<Text> {
  at = house.find_last_where(is_house_number) else return []
  var found: List<Text> = [house[at]]
  if house.get(at + 1) is some(next) and next.char_count() == 1 { found.push(house[at] + next) }
  found
}

// A whole word as it was typed, and with its short forms in full.
fn variants_of(word: Str) -> List<List<Text>> {
  var found: List<List<Text>> = [typed_words(word)]
  found.push_unique(words_of(word))
  found.push_unique(words_of(word).map(piece => long_forms.get(piece) else piece))
  if word == "st" { found.push(["saint"]) }
  found
}

// The number with the first two words of `street`, in each of their variants.
fn openings_from(number: Str, street: [Text]) -> List<List<Text>> {
  if street.is_empty() { return [] }
  var openings: List<List<Text>> = [typed_words(number)]
  for word in street.first_items(2) {
    openings = openings.flat_map(start => variants_of(word).map(variant => start + variant))
  }

  openings
}

pub fn openings_of(address: Address) -> List<List<Text>> {
  (house, street) = (set_flats_aside(address.house else ""), set_flats_aside(address.street))
  has_number = house.certain.any(is_house_number)
  numbers = last_number(if has_number { house.certain } else { house.with_doubtful })

  var openings = Set<List<Text>>()
  for words in [street.certain, street.with_doubtful] {
    for number in numbers { openings.extend(openings_from(number, words)) }
    if not has_number and words.first() is some(first) and is_house_number(first) {
      openings.extend(openings_from(first, words[1..]))
    }
  }

  openings.keys()
}

// These keep their numbers apart, so that hiding 200 "8 Mile Road" doesn't hide "2008, mile".
pub fn spelled_openings(address: Address) -> List<Spelling> {
  openings_of(address).flat_map(forms_of).map(Spelling.from_words)
}
