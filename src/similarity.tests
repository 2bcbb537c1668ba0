import random

fn are_similar(earlier: Str, later: Str) -> Bool {
  var index = Index()
  index.add(7, earlier)
  index.find_similar(later) == 7
}

expect are_similar("Open the red valve.", "Open the blue valve.")
expect are_similar("Open the valve.", "Open the valve slowly.")
expect are_similar("Open the valve slowly.", "Open the valve.")
expect are_similar("Öl prüfen!", "(öl)  PRÜFEN")
expect not are_similar("Open the valve.", "Shut the valve.")
expect not are_similar("Open the red valve.", "Shut the blue valve.")
expect not are_similar("Oil before the start.", "Start before the oil.")
expect not are_similar("+", "-")

// The whole table, with no index and no early exit.
fn plain_distance(a: [Text], b: [Text]) -> Int {
  var cells = Map<(Int, Int), Int>()
  for i in 0..=a.size {
    for j in 0..=b.size {
      cells[(i, j)] = if i == 0 or j == 0 {
        i + j
      } else {
        cost = if a[i - 1] == b[j - 1] { 0 } else { 1 }
        min(cells[(i - 1, j - 1)] + cost, min(cells[(i - 1, j)], cells[(i, j - 1)]) + 1)
      }
    }
  }

  cells[(a.size, b.size)]
}

fn plainly_similar(a: [Text], b: [Text]) -> Bool { plain_distance(a, b) * 4 <= max(a.size, b.size) }

// Each text is an earlier one with a few edits, so that many are close to the limit.
test "the index finds a similar text just when comparing every pair does" (seed: Int) {
  var rng = random.new(seed), index = Index(), texts = List<List<Text>>()
  for id in 0..12 {
    var words = if id == 0 {
      List.filled_by(rng.below(14) + 1, _ => "w{rng.below(12)}")
    } else {
      copy texts[rng.below(id)]
    }

    for _ in 0..rng.below(6) {
      if words.size > 1 and rng.below(3) > 0 { _ = words.remove(rng.below(words.size)) }
      if rng.below(3) > 0 { words.insert(rng.below(words.size + 1), "w{rng.below(20)}") }
    }

    match index.find_similar(words.join(" ")) {
      some(found) => expect plainly_similar(texts[found], words)
      none => expect not texts.any(earlier => plainly_similar(earlier, words))
    }

    index.add(id, words.join(" "))
    texts.push(words)
  }
}

// Every way to replace, remove or add words, in texts of up to nine.
test "the index misses no similar text, wherever the edits fall" {
  for size in 1..=9 {
    earlier = List.filled_by(size, at => "w{at}")
    var index = Index()
    index.add(0, earlier.join(" "))
    for choices in 0..Int(4).pow(size) {
      edits = List.filled_by(size, at => choices / Int(4).pow(at) % 4)
      if edits.count(kind => kind > 0) > 3 { continue }

      var later = List<Text>()
      for at, kind in edits {
        if kind >= 2 { later.push("other") }
        if kind == 0 or kind == 3 { later.push(earlier[at]) }
      }

      if later.is_empty() { continue }
      expect (index.find_similar(later.join(" ")) is not none) == plainly_similar(earlier, later)
    }
  }
}

// Edits that don't touch break the most pairs, which leaves the index the least to go on.
test "a long text is found when just a quarter of its words are replaced" (seed: Int) {
  var rng = random.new(seed)
  (size, distinct_words) = (rng.below(120) + 4, rng.below(200) + 1)
  earlier = List.filled_by(size, _ => "w{rng.below(distinct_words)}")
  var later = copy earlier
  for edits in 0..size / 4 { later[edits * 4 + rng.below(3)] = "other" }
  expect are_similar(earlier.join(" "), later.join(" "))
  expect are_similar(later.join(" "), earlier.join(" "))

  later[3] = "other"
  expect not are_similar(earlier.join(" "), later.join(" "))
}
