// Turns a text into plain words, so that the different ways of writing one compare as equal.
import unicode

// Usual short forms. St is both Street and Saint, so those count as one word.
const full_words: Map<Text, Text> = Map.of_pairs([
  ("av", "avenue"),
  ("ave", "avenue"),
  ("blvd", "boulevard"),
  ("cl", "close"),
  ("cres", "crescent"),
  ("ct", "court"),
  ("dr", "drive"),
  ("gdns", "gardens"),
  ("gr", "grove"),
  ("hwy", "highway"),
  ("ln", "lane"),
  ("mt", "mount"),
  ("pde", "parade"),
  ("pkwy", "parkway"),
  ("pl", "place"),
  ("rd", "road"),
  ("saint", "street"),
  ("sq", "square"),
  ("st", "street"),
  ("str", "street"),
  ("tce", "terrace"),
  ("ter", "terrace"),
  ("wy", "way"),
])

const directions: List<(Text, Text)> = [
  ("n", "north"),
  ("s", "south"),
  ("e", "east"),
  ("w", "west"),
  ("ne", "northeast"),
  ("nw", "northwest"),
  ("se", "southeast"),
  ("sw", "southwest"),
]

pub const compass_words: Set<Text> =
  Set.of(directions.map(pair => pair.0) + directions.map(pair => pair.1))

// These short forms often mean something else, as the S of "King's" does. So a text keeps them as
// they are, and an address is looked for in both forms.
pub const long_forms: Map<Text, Text> = Map.of_pairs(directions + [("apt", "apartment")])
const short_forms: Map<Text, Text> = Map.of_pairs(long_forms.map((short, long) => (long, short)))

// Removes differences of case, accents, width and numerals, and characters that can't be seen.
pub fn fold(text: Str) -> Text {
  if text.is_ascii() { return text.lower_ascii() }

  var folded = ""
  for char in unicode.fold_full(unicode.nfkd(text)).chars {
    is_unseen = unicode.category(char) is :nonspacing_mark or unicode.is_default_ignorable(char)
    if unicode.digit_value(char) is some(digit) {
      folded.add_int(digit)
    } else if not is_unseen {
      folded.push_char(char)
    }
  }

  folded
}

pub fn is_in_word(char: Char) -> Bool { unicode.is_letter(char) or unicode.is_digit(char) }

// The words of `text`, folded.
pub fn typed_words(text: Str) -> List<Text> {
  var words = List<Text>()
  for word in unicode.split_where(fold(text), char => not is_in_word(char)) {
    if not word.is_empty() { words.push(word) }
  }

  words
}

// The same, written out in full.
pub fn words_of(text: Str) -> List<Text> {
  var words = typed_words(text)
  for edit word in words {
    if full_words.get(word) is some(full) { word = full }
  }

  words
}

// `words`, and the same with each direction or Apt in its long form, and in its short one.
pub fn forms_of(words: [Text]) -> List<List<Text>> {
  var forms: List<List<Text>> = [copy words]
  if words.any(word => long_forms.has(word)) {
    forms.push(words.map(word => long_forms.get(word) else word))
  }

  if words.any(word => short_forms.has(word)) {
    forms.push(words.map(word => short_forms.get(word) else word))
  }

  forms
}

fn is_unspaced(char: Char) -> Bool { unicode.script(char) is :han | :hiragana | :katakana | :thai }

// Divides words wherever a phrase may begin or end. In a script without spaces, that's anywhere.
pub fn pieces_of(take words: List<Text>) -> List<Text> {
  if words.all(word => word.is_ascii()) { return words }

  var pieces = List<Text>()
  for word in words {
    var is_new_piece = true
    for char in word.chars {
      if is_new_piece or is_unspaced(char) { pieces.push("") }
      pieces[pieces.size - 1].push_char(char)
      is_new_piece = is_unspaced(char)
    }
  }

  pieces
}
