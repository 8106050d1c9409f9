// Shortens a description by dropping whole optional sentences.
import ./listing { Sentence }

pub data Shortened { kept: List<Sentence> = [], dropped: List<Sentence> = [] }

// The characters that a sentence takes, with the space after it.
fn width(sentence: Sentence) -> Int { sentence.text.char_count() + 1 }

spec fn joined_length(sentences: [Sentence]) -> Int {
  sentences.sum(sentence => sentence.text.char_count() + 1) - 1
}

pub spec fn required(sentences: [Sentence]) -> [Sentence] {
  sentences.filter(sentence => not sentence.is_optional)
}

// Whether `kept` has all of the required sentences, in order, and nothing that isn't in
// `sentences`.
pub spec fn lacks_only_optional(kept: [Sentence], sentences: [Sentence]) -> Bool {
  required(kept) == required(sentences) and every sentence in kept { sentences.has(sentence) }
}

// Keeps every required sentence, and then each optional one that there's still room for, from first
// to last. The result is only too long if the required sentences are.
pub fn shorten(sentences: [Sentence], max_length: Int) -> Shortened {
  claim lacks_only_optional(result.kept, sentences)
  claim result.kept.size + result.dropped.size == sentences.size
  claim if joined_length(required(sentences)) <= max_length {
    joined_length(result.kept) <= max_length
  }

  // Nothing is dropped that would have fitted.
  claim every sentence in result.dropped {
    sentence.is_optional
      and joined_length(result.kept) + 1 + sentence.text.char_count() > max_length
  }

  // This counts the required sentences from the start. The last sentence has no space after it.
  var length = sentences.filter(sentence => not sentence.is_optional).sum(width) - 1
  var shortened = Shortened {}
  for at, sentence in sentences {
    invariant required(shortened.kept) == required(sentences[..at])
    invariant length == joined_length(shortened.kept) + joined_length(required(sentences[at..])) + 1
    invariant if joined_length(required(sentences)) <= max_length { length <= max_length }
    invariant every dropped in shortened.dropped {
      dropped.is_optional and length + 1 + dropped.text.char_count() > max_length
    }

    if not sentence.is_optional {
      shortened.kept.push(sentence)
    } else if length + width(sentence) <= max_length {
      length += width(sentence)
      shortened.kept.push(sentence)
    } else {
      shortened.dropped.push(sentence)
    }
  }

  shortened
}

pub fn join(sentences: [Sentence]) -> Text { sentences.map(sentence => sentence.text).join(" ") }
