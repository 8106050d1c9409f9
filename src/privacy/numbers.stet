// One number gives no address, though it may have a house's and a street's digits. So a hidden
// 5 "E 75 St" may cost 575000, or 5,750 a month.
import ./folding { fold, words_of }
import ./joining { Spelling }

// Whether any of the giveaways that were found in `text` is more than a piece of one number there.
pub fn has_more_than_a_number(text: Str, found: [Spelling]) -> Bool {
  if found.is_empty() { return false }
  if not found.all(giveaway => giveaway.is_only_numbers()) { return true }
  as_read = with_numbers_joined(text)
  Set.of(found).any(numbers => reads_as_several(numbers, as_read))
}

// Whether these numbers are still more than one in a text whose spelling is `as_read`.
fn reads_as_several(numbers: Spelling, as_read: Spelling) -> Bool {
  if not numbers.text().has(' ') { return false }

  // They stand apart somewhere, which counts even beside a price, as in "5 75 for 575000".
  if as_read.text().contains(numbers.text()) { return true }

  // Otherwise a comma or a point has joined some of them, and that's only harmless if it joined
  // them all. "5 1.2" is found as "5 1 2" and read as "5 12", which is still two numbers.
  not as_read.text().contains(numbers.letters().text())
}

// The spelling of `text` as a person reads it, with "5,750" or "5.75" as one number.
fn with_numbers_joined(text: Str) -> Spelling {
  folded = fold(text)
  var joined = "", from = 0
  for at in 1..folded.size - 1 {
    if folded[at] is ',' | '.' and folded[at - 1].is_digit() and folded[at + 1].is_digit() {
      joined.add(folded[from..at])
      from = at + 1
    }
  }

  Spelling.from_words(words_of(joined + folded[from..]))
}
