// A passage that only gets a new key is the same work, so its new line takes the old one's place.
import ./line { Line, Source }

// Has the line whose place each of `added` takes, or none. They're what one edit cancels on an
// order and gives to its agency, in the manual's order.
pub fn predecessors(cancelled: [Line], added: [Source]) -> List<Line?> {
  claim result.size == added.size
  claim every at, source in added {
    result[at]
      == vacated(cancelled)
        .filter(each => each.source.wording_id == source.wording_id)
        .get(copies_before(added, at))
  }

  // No passage takes the price of other words, or of a reused line.
  claim every at in 0..added.size {
    if result[at] is some(taken) {
      cancelled.has(taken)
        and taken.status is :ordered
        and taken.source.wording_id == added[at].wording_id
    }
  }

  places = vacated(cancelled).group_by(each => each.source.wording_id)
  var taken = List<Line?>(), seen = Map<Int, Int>()
  for done, source in added {
    invariant taken.size == done
    invariant every id: Int {
      (seen.get(id) else 0) == added[..done].count(each => each.wording_id == id)
    }

    invariant every at in 0..done {
      taken[at] == places.get(added[at].wording_id)?.get(copies_before(added, at))
    }

    taken.push(places.get(source.wording_id)?.get(seen.get(source.wording_id) else 0))
    seen.increment(source.wording_id)
  }

  taken
}

spec fn copies_before(sources: [Source], at: Int) -> Int {
  sources[..at].count(each => each.wording_id == sources[at].wording_id)
}

// The undelivered ones, earliest first.
fn vacated(cancelled: [Line]) -> List<Line> {
  claim every each: Line {
    result.has(each) == (cancelled.has(each) and each.status is :ordered)
  }

  claim every at in 1..result.size { result[at - 1].rank() <= result[at].rank() }

  cancelled.filter(each => each.status is :ordered).sorted_by(each => each.rank())
}
