// The two ways to join folded words into one text, so that spaces and punctuation make no
// difference.

// Either of them, for a search that joins on a word at a time.
pub trait Joined {
  add_word(edit joined: Text, word: Str)
  text(self) -> Str
}

// Words with nothing between them. "Flat 1, 2 Elm St" has the letters "flat12elmstreet", and so has
// "Flat 12, Elm St".
pub type Letters = distinct Text

pub fn Letters.from_words(words: [Text]) -> Letters { Letters(words.join("")) }

pub Letters is Joined {
  fn add_word(edit joined: Text, word: Str) { joined.add(word) }
  fn text(self) -> Str { Str(self) }
}

// The same, but with a space between two numbers. "Flat 1, 2 Elm St" has the spelling
// "flat1 2elmstreet", which tells it from number 12.
pub type Spelling = distinct Text

pub fn Spelling.from_words(words: [Text]) -> Spelling {
  var joined = ""
  for word in words { Spelling.add_word(edit joined, word) }
  Spelling(joined)
}

pub Spelling is Joined {
  fn add_word(edit joined: Text, word: Str) {
    follows_digit = joined.bytes.last() is some(byte) and byte.is_digit()
    if follows_digit and word.bytes.first()?.is_digit() == true { joined.push(' ') }
    joined.add(word)
  }

  fn text(self) -> Str { Str(self) }
}

pub fn Spelling.letters(self) -> Letters { Letters(@text().replace(" ", "")) }

pub fn Spelling.is_only_numbers(self) -> Bool {
  @text().bytes.all(byte => byte.is_digit() or byte == ' ')
}

test "only a spelling keeps two numbers apart" {
  (two, one) =
    (Spelling.from_words(["flat", "1", "2", "elm"]), Spelling.from_words(["flat", "12", "elm"]))
  expect two.text() == "flat1 2elm" and one.text() == "flat12elm"
  expect two.letters() == one.letters()
    and one.letters() == Letters.from_words(["flat", "1", "2", "elm"])
}
