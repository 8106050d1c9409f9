// Searches a text for any of an agency's giveaways, as whole words.
import ./joining { Joined, Spelling }

// Even a text that's all addresses takes about half as many.
const max_searches_per_word = 8

// Whether a search may begin at a word, by its first byte. Most giveaways begin with a digit, so
// most words need no search.
pub type Initials = [Bool; 256]

// Giveaways that are compared as `Form`, which is their letters or their spelling.
pub type Index<Form: Joined + Equal> { pub readonly sorted: List<Form>, initials: Initials }

pub fn Index.new(take giveaways: List<Form>, initials: Initials) -> Index<Form> {
  claim every giveaway in old giveaways { result.sorted.has(giveaway) }

  giveaways.sort_by(giveaway => giveaway.text())
  giveaways.dedup()
  Index { sorted: giveaways, initials }
}

// The giveaways that begin in the first `count` of `words`, or inside another that's found. Each is
// returned in the spelling that it has there. Returns none for words so like hidden addresses at
// every turn that searching them would hold up the export, as "1 1 1 1" can be.
pub fn Index.found_in(self, words: [Text], count: Size) -> List<Spelling>? {
  // What's found can't grow faster than the text, whatever is hidden.
  claim if result is some(found) { found.size <= 8 * words.size }

  var found = List<Spelling>(), reach = count, searches = 0
  var key = Form.empty(), spelling = Spelling.empty()
  for start in 0..words.size {
    if start >= reach { break }
    if not @initials[words[start][0]] { continue }
    key.clear()
    spelling.clear()
    for last in start..words.size {
      if searches >= max_searches_per_word * words.size { return none }
      searches += 1
      key.add(words[last])
      spelling.add(words[last])
      nearest = @sorted.get(@sorted.partition_point(other => other.text() < key.text())) else break
      if not nearest.text().starts_with(key.text()) { break }
      if nearest == key {
        found.push(spelling)
        reach = max(reach, last + 1)
      }
    }
  }

  found
}
