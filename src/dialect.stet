// How a portal writes its CSV: the delimiter, and its own headings and words for ours. Whatever a
// description leaves out is ours.
import csv
import json { Json }
import unicode
import ./delivery { Action, Outcome }
import ./listing { Line }

pub table Delimiter | symbol: Str | separator: csv.Separator {
  comma             | ","         | ','
  semicolon         | ";"         | ';'
  tab               | "\t"        | '\t'
  bar               | "|"         | '|'
}

pub Delimiter is Json {
  fn written_as(self) -> Text { @symbol }
}

// Two words have the same key if they differ only in case and outer spaces.
pub fn key_of(word: Str) -> Text { unicode.fold_simple(unicode.trim(word)) }

// This builds no text. If it did, proofs couldn't rely on a stored type whose `where` calls it.
pub fn is_same_word(a: Str, b: Str) -> Bool {
  unicode.equals_no_case(unicode.trim(a), unicode.trim(b))
}

// Every file begins with these columns.
pub data FileHeadings {
  export: Line = "export",
  reference: Line = "reference",
  action: Line = "action",
} where export != reference and export != action and reference != action, "must all differ"

pub fn FileHeadings.list(self) -> List<Text> { [@export, @reference, @action] }

// A portal may ignore case and outer spaces, and must still tell a withdrawal from an advert.
pub data ActionWords { add: Line = "add", change: Line = "change", withdraw: Line = "withdraw" }
  where not is_same_word(withdraw, add) and not is_same_word(withdraw, change),
    "must have a word for withdraw that differs from those for add and change, ignoring case"

pub fn ActionWords.word_for(self, action: Action) -> Text {
  match action {
    :add => @add
    :change => @change
    :withdraw => @withdraw
  }
}

pub data FileFormat is Json {
  delimiter: Delimiter = :comma,
  headings: FileHeadings = FileHeadings {},
  actions: ActionWords = ActionWords {},
}

fn have_distinct_keys(words: [Text]) -> Bool {
  Set.of(words.map(word => key_of(word))).size == words.size
}

pub data ResponseHeadings {
  export: Line = "export",
  reference: Line = "reference",
  result: Line = "result",
  message: Line = "message",
}
  where have_distinct_keys([export, reference, result, message]),
    "must all differ, ignoring case and outer spaces"

// What a word for a result means. The last marks a closing row, which is about no one listing.
pub table Meaning | outcome: Outcome? {
  accepted        | :accepted
  rejected        | :rejected
  not_found       | :not_found
  already_listed  | :already_listed
  rest_accepted   | none
}

pub type ResultWords = Map<Line, Meaning>
  where 1 <= it.size <= 500 and have_distinct_keys(it.map((word, _) => Text(word))),
    "must have 1 to 500 words that all differ, ignoring case and outer spaces"

pub data ResponseFormat is Json {
  delimiter: Delimiter = :comma,
  headings: ResponseHeadings = ResponseHeadings {},
  results: ResultWords? = none,  // These replace our words.
}

// What each word that the portal may answer with means, by the word's key.
pub fn ResponseFormat.meanings(self) -> Map<Text, Meaning> {
  words = @results else {
    ours = Meaning.all.filter(meaning => meaning is not :rest_accepted)
    return Map.of(ours, meaning => (Text(meaning.name), meaning))
  }

  Map.of_pairs(words.map((word, meaning) => (key_of(word), meaning)))
}
