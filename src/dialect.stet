// How a portal writes its CSV: the delimiter, and its own headings and words for ours. Whatever a
// description leaves out is ours.
import csv
import json { Json }
import unicode { name_key }
import ./delivery { Action, Outcome }
import ./listing { Line }

pub table Delimiter | symbol: Str | separator: csv.Separator {
  comma             | ","         | ','
  semicolon         | ";"         | ';'
  tab               | "\t"        | '\t'
  bar               | "|"         | '|'
}

pub Delimiter is Json {
  fn written_as(self) -> Text { @symbol }
}

// Every file begins with these columns.
pub data FileHeadings {
  export: Line = "export",
  reference: Line = "reference",
  action: Line = "action",
} where export != reference and export != action and reference != action, "must all differ"

pub fn FileHeadings.list(self) -> List<Text> { [@export, @reference, @action] }

// A portal may ignore case and outer spaces, and must still tell a withdrawal from an advert.
pub data ActionWords { add: Line = "add", change: Line = "change", withdraw: Line = "withdraw" }
  where name_key(withdraw) != name_key(add) and name_key(withdraw) != name_key(change),
    "must have a word for withdraw that differs from those for add and change, ignoring case"

pub fn ActionWords.word_for(self, action: Action) -> Text {
  match action {
    :add => @add
    :change => @change
    :withdraw => @withdraw
  }
}

pub data FileFormat is Json {
  delimiter: Delimiter = :comma,
  headings: FileHeadings = FileHeadings {},
  actions: ActionWords = ActionWords {},
}

// A response's headings and words are compared by their keys, so that case and outer spaces don't
// count.
fn have_distinct_keys(words: [Text]) -> Bool {
  Set.of(words.map(word => name_key(word))).size == words.size
}

pub data ResponseHeadings {
  export: Line = "export",
  reference: Line = "reference",
  result: Line = "result",
  message: Line = "message",
}
  where have_distinct_keys([export, reference, result, message]),
    "must all differ, ignoring case and outer spaces"

// What a word for a result means. The last marks a closing row, which is about no one listing.
pub table Meaning | outcome: Outcome? {
  accepted        | :accepted
  rejected        | :rejected
  not_found       | :not_found
  already_listed  | :already_listed
  rest_accepted   | none
}

pub type ResultWords = Map<Line, Meaning>
  where 1 <= it.size <= 500 and have_distinct_keys(it.map((word, _) => Text(word))),
    "must have 1 to 500 words that all differ, ignoring case and outer spaces"

pub data ResponseFormat is Json {
  delimiter: Delimiter = :comma,
  headings: ResponseHeadings = ResponseHeadings {},
  results: ResultWords? = none,  // These replace our words.
}

// What each word that the portal may answer with means, by the word's key.
pub fn ResponseFormat.meanings(self) -> Map<Text, Meaning> {
  words = @results else {
    ours = Meaning.all.filter(meaning => meaning is not :rest_accepted)
    return Map.of(ours, meaning => (Text(meaning.name), meaning))
  }

  Map.of_pairs(words.map((word, meaning) => (name_key(word), meaning)))
}
