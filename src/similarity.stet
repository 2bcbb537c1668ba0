// Finds an earlier text that's similar to a given one. Two texts are similar if adding, removing or
// replacing at most a quarter of the longer one's words turns one into the other.
import unicode

// A text is kept as its words' numbers, which are quicker to compare.
type WordId = Int

// The number of any word that no text in the index has.
const unknown_word: WordId = -1

type Entry { id: Int, words: List<WordId> }

pub type Index {
  entries: List<Entry> = [],
  word_ids: Map<Text, WordId> = Map(),

  // For each word, the positions of the entries that have it.
  holders: List<List<Int>> = [],
}

pub fn Index.new() -> Index { Index {} }

pub fn Index.add(edit self, id: Int, text: Str) {
  position = @entries.size
  var words = List<WordId>()
  for word in plain_words(text) {
    word_id = @word_ids.get_or_insert(word, @holders.size)
    if word_id == @holders.size { @holders.push([]) }
    if @holders[word_id].last() != position { @holders[word_id].push(position) }
    words.push(word_id)
  }

  @entries.push(Entry { id, words })
}

// Returns the id of a similar text, if there is one. It needn't be the closest.
pub fn Index.find_similar(self, text: Str) -> Int? {
  words = plain_words(text).map(word => @word_ids.get(word) else unknown_word)
  word_set = Set.of(words)

  // A similar text lacks at most a quarter of these words, so it has one of any more than that. The
  // rarest leave the fewest texts to compare.
  probes = words.sorted_by(word => if word == unknown_word { 0 } else { @holders[word].size })
  var tried = Set<Int>()
  for probe in probes.first_items(words.size / 4 + 1) {
    if probe == unknown_word { continue }
    for position in @holders[probe] {
      other = @entries[position]
      longest = max(words.size, other.words.size)
      allowed = longest / 4
      if (words.size - other.words.size).abs() > allowed or tried.has(position) { continue }
      tried.add(position)
      if other.words.count(word => word_set.has(word)) < longest - allowed { continue }
      if is_within_edits(words, other.words, allowed) { return other.id }
    }
  }

  none
}

// In lower case, and without the punctuation around them.
fn plain_words(text: Str) -> List<Text> {
  unicode.words(text).map(word => {
    bare = unicode.trim_where(word, unicode.is_punctuation_or_symbol)
    unicode.lower(if bare.is_empty() { word } else { bare })
  })
}

// Levenshtein's distance, a row at a time, until no cell is within the limit.
fn is_within_edits(from: [WordId], to: [WordId], allowed: Int) -> Bool {
  var row = List.filled_by(to.size + 1, at => Int(at))
  for done, word in from {
    var diagonal = row[0], least = done + 1
    row[0] = done + 1
    for at, other in to {
      replaced = if word == other { diagonal } else { diagonal + 1 }
      diagonal = row[at + 1]
      row[at + 1] = min(replaced, min(diagonal, row[at]) + 1)
      least = min(least, row[at + 1])
    }

    if least > allowed { return false }
  }

  row[to.size] <= allowed
}
