// The screen, which recognizes a hidden street address in free text. It errs towards finding one,
// since a false alarm costs a sentence, and a miss can't be taken back.
//
// Words that give an address away are its giveaways. There are three kinds, shown here for
// "Rose Cottage, 12 Elm Street Suite 3":
// - A telltale is any one part, with or without its number, such as "Rose Cottage". Only the hidden
//   listing itself may not give it, and there it counts even inside a longer word.
// - A phrase has enough parts to pick the house out from its neighbors, such as "12 Elm Street
//   Suite 3". No listing may give it as whole words, unless they're in its own address too.
// - An opening is the number with the street's first two words, "12 Elm Street". It's screened as a
//   phrase is, and finds the house when no comma says where the street's name ends. For the hidden
//   listing it's also a telltale.
//
// Each kind has a module in src/privacy/. Texts and addresses are first folded into plain words,
// and those are compared as `Letters` or as a `Spelling`.
import ./listing { Address }
import ./privacy/escapes
import ./privacy/folding { pieces_of, words_of }
import ./privacy/hidden_addresses { HiddenAddresses }
import ./privacy/index { Index }
import ./privacy/joining { Joined, Letters, Spelling }
import ./privacy/numbers { has_more_than_a_number }
import ./privacy/own_words { own_openings, own_phrases }
import ./privacy/telltales { Telltales }

// Raise this when more is screened, so that exports which are already staged are screened again.
pub const screen_version = 3

// What one listing's advert mustn't say.
pub type Screen {
  pub readonly hidden_street: Text?,
  telltales: Telltales,
  phrases: Ban<Letters>,
  openings: Ban<Spelling>,
}

pub fn Screen.new(address: Address, hidden: HiddenAddresses) -> Screen {
  claim if address.is_hidden { result.hidden_street == address.street }

  Screen {
    hidden_street: if address.is_hidden { address.street } else { none },
    telltales: Telltales(address),
    phrases: Ban { hidden: hidden.phrases, own: own_phrases(address, hidden) },
    openings: Ban { hidden: hidden.openings, own: own_openings(address, hidden) },
  }
}

pub fn Screen.is_revealed_by(self, text: Str) -> Bool {
  claim if @hidden_street is some(street) and text.contains(street) { result }

  if @is_revealed_as_written(text) { return true }
  decoded = escapes.decode(text)
  decoded != text and @is_revealed_as_written(decoded)
}

fn Screen.is_revealed_as_written(self, text: Str) -> Bool {
  claim if @hidden_street is some(street) and text.contains(street) { result }

  if @hidden_street is some(street) and text.contains(street) { return true }
  words = words_of(text)
  if @telltales.has_name_in(words) { return true }

  // A text that can't be searched can't be shown to be safe.
  pieces = pieces_of(words)
  var found = @phrases.found_in(pieces) else return true
  found.append(@openings.found_in(pieces) else return true)
  found.append(@telltales.numbers_in(words))
  has_more_than_a_number(text, found)
}

// The phrases or the openings that one listing may not give: all that are hidden, but for its own.
type Ban<Form: Joined> { hidden: read Index<Form>, own: Set<Spelling> }

fn Ban.found_in(self, pieces: [Text]) -> List<Spelling>? {
  var found = try @hidden.found_in(pieces, pieces.size)
  found.retain(giveaway => not @own.has(giveaway))
  found
}
