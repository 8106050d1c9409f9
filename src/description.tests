fn shortened(max_length: Int) -> Text {
  sentences = [
    Sentence { text: "A long garden.", is_optional: true },
    Sentence { text: "Café.", is_optional: true },
    Sentence { text: "Freehold." },
  ]

  join(shorten(sentences, max_length).kept)
}

test "the last optional sentence is dropped first" {
  expect shortened(30) == "A long garden. Café. Freehold."
  expect shortened(29) == "A long garden. Freehold."
}

test "a short sentence is kept where a longer one doesn't fit, and is counted in characters" {
  expect shortened(15) == "Café. Freehold."
  expect shortened(14) == "Freehold."
}

test "a required sentence is kept even if it's too long" { expect shortened(1) == "Freehold." }

test "the joined text fits whenever its required sentences do" (
  sentences: List<Sentence>,
  limit: u8,
) {
  least = join(sentences.filter(sentence => not sentence.is_optional))
  text = join(shorten(sentences, limit).kept)
  expect if least.char_count() <= limit { text.char_count() <= limit } else { text == least }
}
