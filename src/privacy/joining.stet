// The two ways to join folded words into one text, so that spaces and punctuation make no
// difference.

// Either of them, for a search that takes in a word at a time.
pub trait Joined {
  empty() -> Self
  add(edit self, word: Str)
  clear(edit self)
  text(self) -> Str
}

// Words with nothing between them. "Flat 1, 2 Elm St" has the letters "flat12elmstreet", and so has
// "Flat 12, Elm St".
pub type Letters { joined: Text }

pub fn Letters.new(words: [Text]) -> Letters { Letters { joined: words.join("") } }

pub Letters is Joined {
  fn empty() -> Letters { Letters { joined: "" } }
  fn add(edit self, word: Str) { @joined.add(word) }
  fn clear(edit self) { @joined.clear() }
  fn text(self) -> Str { @joined }
}

// The same, but with a space between two numbers. "Flat 1, 2 Elm St" has the spelling
// "flat1 2elmstreet", which tells it from number 12.
pub type Spelling { joined: Text }

pub fn Spelling.new(words: [Text]) -> Spelling {
  var spelling = Spelling.empty()
  for word in words { spelling.add(word) }
  spelling
}

pub Spelling is Joined {
  fn empty() -> Spelling { Spelling { joined: "" } }

  fn add(edit self, word: Str) {
    follows_digit = @joined.bytes.last() is some(byte) and byte.is_digit()
    if follows_digit and word.bytes.first()?.is_digit() == true { @joined.push(' ') }
    @joined.add(word)
  }

  fn clear(edit self) { @joined.clear() }
  fn text(self) -> Str { @joined }
}

pub fn Spelling.letters(self) -> Letters { Letters { joined: @joined.replace(" ", "") } }

pub fn Spelling.is_only_numbers(self) -> Bool {
  @joined.bytes.all(byte => byte.is_digit() or byte == ' ')
}

test "only a spelling keeps two numbers apart" {
  (two, one) = (Spelling(["flat", "1", "2", "elm"]), Spelling(["flat", "12", "elm"]))
  expect two.text() == "flat1 2elm" and one.text() == "flat12elm"
  expect two.letters() == one.letters() and one.letters() == Letters(["flat", "1", "2", "elm"])
}
