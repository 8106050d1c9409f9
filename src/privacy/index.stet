// Searches a text for any of an agency's giveaways, as whole words.
import ./joining { Joined, Spelling }

// Even a text that's all addresses takes about half as many.
const max_searches_per_word = 8

// Whether a search may begin at a word, by its first byte. Most giveaways begin with a digit, so
// most words need no search.
pub type Initials = [Bool; 256]

// Giveaways that are compared as `Form`, which is their letters or their spelling.
pub type Index<Form: Joined> { pub readonly sorted: List<Text>, initials: Initials }

// Takes the text of each `Form`, since plain texts sort much faster than a distinct type does.
pub fn Index.new(take giveaways: List<Text>, initials: Initials) -> Index<Form> {
  claim every giveaway in old giveaways { result.sorted.has(giveaway) }

  giveaways.sort()
  giveaways.dedup()
  Index { sorted: giveaways, initials }
}

// The giveaways that begin in the first `count` of `words`, or inside another that's found. Each is
// returned in the spelling that it has there. Returns none for words so like hidden addresses at
// every turn that searching them would hold up the export, as "1 1 1 1" can be.
pub fn Index.found_in(self, words: [Text], count: Size) -> List<Spelling>? {
  // What's found can't grow faster than the text, whatever is hidden.
  claim if result is some(found) { found.size <= 8 * words.size }

  var found = List<Spelling>(), reach = count, searches = 0
  var key = "", spelled = ""
  for start in 0..words.size {
    if start >= reach { break }
    if not @initials[words[start][0]] { continue }
    key.clear()
    spelled.clear()
    for last in start..words.size {
      if searches >= max_searches_per_word * words.size { return none }
      searches += 1
      Form.add_word(edit key, words[last])
      Spelling.add_word(edit spelled, words[last])
      nearest = @sorted.get(@sorted.partition_point(other => other < key)) else break
      if not nearest.starts_with(key) { break }
      if nearest == key {
        found.push(Spelling(spelled))
        reach = max(reach, last + 1)
      }
    }
  }

  found
}
