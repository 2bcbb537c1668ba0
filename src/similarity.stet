// Finds an earlier text that's similar to a given one. Two texts are similar if adding, removing or
// replacing at most a quarter of the longer one's words turns one into the other.
import unicode

// A text is kept as its words' numbers, which are quicker to compare.
type WordId = Int

// The number of any word that no text in the index has.
const unknown_word: WordId = -1

// This stands before a text's first word and after its last.
const edge: WordId = -2

// Two words in a row. Manuals have small vocabularies, so few words are rare, but most pairs are.
type Pair = (WordId, WordId)

fn pairs_in(words: [WordId]) -> List<Pair> {
  List.filled_by(words.size + 1, at => (words.get(at - 1) else edge, words.get(at) else edge))
}

type Entry { id: Int, words: List<WordId> }

// The texts that have a pair are a linked list, since most pairs would waste a List.
type Chain { size: Int = 0, last: Int? = none }
type Occurrence { entry: Int, previous: Int? }

pub type Index {
  entries: List<Entry> = [],
  word_ids: Map<Text, WordId> = Map(),
  chains: Map<Pair, Chain> = Map(),
  occurrences: List<Occurrence> = [],
}

pub fn Index.new() -> Index { Index {} }

pub fn Index.add(edit self, id: Int, text: Str) {
  var words = List<WordId>()
  for word in plain_words(text) { words.push(@word_ids.get_or_insert(word, @word_ids.size)) }

  for pair in pairs_in(words) {
    edit chain = @chains.get_or_insert(pair, Chain {})
    if chain.last is some(last) and @occurrences[last].entry == @entries.size { continue }
    @occurrences.push(Occurrence { entry: @entries.size, previous: chain.last })
    chain = Chain { size: chain.size + 1, last: @occurrences.size - 1 }
  }

  @entries.push(Entry { id, words })
}

// Returns the id of a similar text, if there is one. It needn't be the closest.
pub fn Index.find_similar(self, text: Str) -> Int? {
  words = plain_words(text).map(word => @word_ids.get(word) else unknown_word)
  word_set = Set.of(words)

  // An edit breaks at most two pairs, so a similar text lacks at most words.size / 2 of these, and
  // has `needed` of any that many more. The rarest leave the fewest texts to compare. Long texts
  // share a few pairs by chance and are slow to compare, so they need more.
  needed = words.size / 8 + 1
  var chains = pairs_in(words).map(pair => @chains.get(pair) else Chain {})
  chains.sort_by_int(chain => chain.size)

  // The chains are followed side by side, so that if many texts are similar, one is soon found.
  var places = chains.first_items(words.size / 2 + needed).filter_map(chain => chain.last)
  var shared_pairs = Map<Int, Int>()
  while not places.is_empty() {
    for at in places {
      entry = @occurrences[at].entry
      edit count = shared_pairs.get_or_insert(entry, 0)
      count += 1
      if count == needed and is_similar(words, word_set, @entries[entry].words) {
        return @entries[entry].id
      }
    }

    places = places.filter_map(at => @occurrences[at].previous)
  }

  none
}

// The first two tests only save time.
fn is_similar(words: [WordId], word_set: Set<WordId>, other: [WordId]) -> Bool {
  longest = max(words.size, other.size)
  allowed = longest / 4
  (words.size - other.size).abs() <= allowed
    and other.count(word => word_set.has(word)) >= longest - allowed
    and is_within_edits(words, other, allowed)
}

// In lower case, and without the punctuation around them.
fn plain_words(text: Str) -> List<Text> {
  unicode.words(text).map(word => {
    bare = unicode.trim_where(word, unicode.is_punctuation_or_symbol)
    unicode.lower(if bare.is_empty() { word } else { bare })
  })
}

// Levenshtein's distance, a row at a time, until no cell is within the limit.
fn is_within_edits(from: [WordId], to: [WordId], allowed: Int) -> Bool {
  var row = List.filled_by(to.size + 1, at => Int(at))
  for done, word in from {
    var diagonal = row[0], least = done + 1
    row[0] = done + 1
    for at, other in to {
      replaced = if word == other { diagonal } else { diagonal + 1 }
      diagonal = row[at + 1]
      row[at + 1] = min(replaced, min(diagonal, row[at]) + 1)
      least = min(least, row[at + 1])
    }

    if least > allowed { return false }
  }

  row[to.size] <= allowed
}
