// Decides whether a passage is new, similar to an earlier one or an exact repeat.
import ./rates { Match }
import ./similarity

// A wording that's been ordered in one language. One that doesn't need a price is only there for
// those after it to be compared with.
pub data Entry { wording_id: Int, text: Str, needs_price: Bool }

// `based_on` is the earlier wording that makes this one cheaper.
pub data Comparison { kind: Match, based_on: Int? }

// Compares each entry that needs a price with the entries before it. It calls `pause` for each,
// and fails only if that does.
pub fn compare_in_order<E>(entries: [Entry], pause: fn() fails E) -> List<Comparison?> {
  claim if succeeds { result.size == entries.size }
  claim if succeeds {
    every at in 0..entries.size { (result[at] is not none) == entries[at].needs_price }
  }

  claim if succeeds {
    every at in 0..entries.size {
      if result[at] is some(found) { (found.kind is :repeat) == has_come_before(entries, at) }
    }
  }

  // No text is charged at the full rate twice.
  claim if succeeds {
    every later in 0..entries.size {
      every earlier in 0..later {
        if result[later] is some(found) and found.kind is :new {
          entries[earlier].wording_id != entries[later].wording_id
        }
      }
    }
  }

  // Only an accepted translation makes a line reused.
  claim if succeeds {
    every at in 0..entries.size {
      if result[at] is some(found) { found.kind is not :reused }
    }
  }

  // Pauses make no difference, whatever they do.
  claim if succeeds {
    compare_without_pauses(entries) returns _ and result == compare_without_pauses(entries)
  }

  var comparisons = List<Comparison?>(), seen = Set<Int>(), index = similarity.Index()
  for done, entry in entries {
    invariant comparisons.size == done
    invariant every id: Int {
      seen.has(id) == any at in 0..done { entries[at].wording_id == id }
    }

    invariant every at in 0..done {
      if comparisons[at] is some(found) { (found.kind is :repeat) == has_come_before(entries, at) }
    }

    invariant identical(index, compare_without_pauses.given(entries).after(done).index)
    invariant identical(seen, compare_without_pauses.given(entries).after(done).seen)
    invariant comparisons == compare_without_pauses.given(entries).after(done).comparisons

    pause()
    is_repeat = seen.has(entry.wording_id)
    comparisons.push(if entry.needs_price { compare(entry, is_repeat, index) } else { none })
    if not is_repeat {
      seen.add(entry.wording_id)
      index.add(entry.wording_id, entry.text)
    }
  }

  comparisons
}

// Only the claims above call this.
fn compare_without_pauses(entries: [Entry]) -> List<Comparison?> {
  var comparisons = List<Comparison?>(), seen = Set<Int>(), index = similarity.Index()
  for entry in entries {
    is_repeat = seen.has(entry.wording_id)
    comparisons.push(if entry.needs_price { compare(entry, is_repeat, index) } else { none })
    if not is_repeat {
      seen.add(entry.wording_id)
      index.add(entry.wording_id, entry.text)
    }
  }

  comparisons
}

spec fn has_come_before(entries: [Entry], at: Int) -> Bool {
  any earlier in 0..at { entries[earlier].wording_id == entries[at].wording_id }
}

fn compare(entry: Entry, is_repeat: Bool, earlier: similarity.Index) -> Comparison {
  // A discount that named no wording would outlast the cancelling of the work that earned it.
  claim (result.based_on is none) == (result.kind is :new)
  claim if result.kind is :repeat { result.based_on == entry.wording_id }

  if is_repeat {
    return Comparison { kind: :repeat, based_on: entry.wording_id }
  }

  based_on = earlier.find_similar(entry.text)
  Comparison { kind: if based_on is none { :new } else { :similar }, based_on }
}

test "a passage is compared with earlier orders, and with those before it in its own" {
  expect compare_in_order(
    [
      Entry { wording_id: 1, text: "Open the red valve.", needs_price: false },
      Entry { wording_id: 2, text: "Open the blue valve.", needs_price: true },
      Entry { wording_id: 3, text: "Wait.", needs_price: true },
      Entry { wording_id: 3, text: "Wait.", needs_price: true },
      Entry { wording_id: 1, text: "Open the red valve.", needs_price: true },
    ],
    () => {},
  )
    == [
      none,
      Comparison { kind: :similar, based_on: 1 },
      Comparison { kind: :new, based_on: none },
      Comparison { kind: :repeat, based_on: 3 },
      Comparison { kind: :repeat, based_on: 1 },
    ]
}
