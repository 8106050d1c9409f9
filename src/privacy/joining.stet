// The two ways to join folded words into one text, so that spaces and punctuation make no
// difference.

// Words with nothing between them. "Flat 1, 2 Elm St" has the letters "flat12elmstreet", and so has
// "Flat 12, Elm St".
pub type Letters { pub readonly text: Text = "" }

pub fn Letters.new(words: [Text]) -> Letters { Letters { text: words.join("") } }

pub fn Letters.add(edit self, word: Str) { @text.add(word) }

// The same, but with a space between two numbers. "Flat 1, 2 Elm St" has the spelling
// "flat1 2elmstreet", which tells it from number 12.
pub type Spelling { pub readonly text: Text = "" }

pub fn Spelling.new(words: [Text]) -> Spelling {
  var spelling = Spelling {}
  for word in words { spelling.add(word) }
  spelling
}

pub fn Spelling.add(edit self, word: Str) {
  follows_digit = @text.bytes.last() is some(byte) and byte.is_digit()
  if follows_digit and word.bytes.first()?.is_digit() == true { @text.push(' ') }
  @text.add(word)
}

pub fn Spelling.letters(self) -> Letters { Letters { text: @text.replace(" ", "") } }

pub fn Spelling.is_only_numbers(self) -> Bool {
  @text.bytes.all(byte => byte.is_digit() or byte == ' ')
}

pub fn Letters.clear(edit self) { @text.clear() }
pub fn Spelling.clear(edit self) { @text.clear() }
