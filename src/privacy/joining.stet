// Joins folded words into one text, so that spaces and punctuation make no difference.

pub fn add_to_spelling(edit spelled: Text, word: Str) {
  follows_digit = spelled.bytes.last() is some(byte) and byte.is_digit()
  if follows_digit and word.bytes.first()?.is_digit() == true { spelled.push(' ') }
  spelled.add(word)
}

// Runs words together, but keeps numbers apart, so that "1, 2 Elm Street" isn't "12 Elm Street".
pub fn spelling(words: [Text]) -> Text {
  var spelled = ""
  for word in words { add_to_spelling(edit spelled, word) }
  spelled
}

// The phrase that has this spelling, as `run_together` gives it.
pub fn letters_of(spelled: Str) -> Text { spelled.replace(" ", "") }

pub fn is_only_numbers(spelled: Str) -> Bool {
  spelled.bytes.all(byte => byte.is_digit() or byte == ' ')
}
