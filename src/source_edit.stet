// What an edit to a manual means for the work that's been ordered.
import ./line { Line, Source }

// A reworded passage is in both lists. One that has only moved is in neither.
pub data Edit { dropped: List<Source>, introduced: List<Source> }

pub fn Edit.between(before: [Source], after: [Source]) -> Edit {
  claim every source: Source {
    result.dropped.has(source) == (before.has(source) and not after.has(source))
  }

  claim every source: Source {
    result.introduced.has(source) == (after.has(source) and not before.has(source))
  }

  (was, now) = (Set.of(before), Set.of(after))
  Edit {
    dropped: before.filter(source => not now.has(source)),
    introduced: after.filter(source => not was.has(source)),
  }
}

pub data Plan {
  cancelled: List<Line>,
  kept: List<Line>,      // outdated, but delivered in time
  restored: List<Line>,  // kept by an earlier edit, and now current again
  added: List<Source>,
}

// `lines` are the manual's in one language, for at least the passages that the edit touches.
pub fn Edit.plan(self, lines: [Line]) -> Plan {
  // Work that an agency delivered is never cancelled, whatever its reviewer has said so far.
  claim every each in result.cancelled {
    (each.status is :ordered or is_waiting_copy(each)) and @dropped.has(each.source)
  }

  // Nobody goes on translating, at our cost, a wording that's gone, or reviews its reuse.
  claim every each in lines {
    if (each.status is :ordered or is_waiting_copy(each)) and @dropped.has(each.source) {
      result.cancelled.has(each)
    }
  }

  // Each new wording is ordered, unless it's been ordered already.
  claim every source: Source {
    result.added.has(source) == (@introduced.has(source) and not is_ordered(source, lines))
  }

  claim every each: Line {
    result.kept.has(each)
      == (lines.has(each)
        and each.status is :delivered | :rejected | :accepted
        and not is_waiting_copy(each)
        and @dropped.has(each.source))
  }

  claim every each: Line {
    result.restored.has(each)
      == (lines.has(each) and each.status is not :cancelled and @introduced.has(each.source))
  }

  // No line is refunded twice, and none that was never ordered.
  claim every one: Line {
    result.cancelled.count(each => each == one) <= lines.count(each => each == one)
  }

  // Each new wording gets translated, and none is paid for again when a writer goes back to it.
  claim every source in @introduced {
    result.added.has(source) != result.restored.any(each => each.source == source)
  }

  live = lines.filter(each => each.status is not :cancelled)
  (dropped, introduced) = (Set.of(@dropped), Set.of(@introduced))
  ordered = Set.of(live.map(each => each.source))
  Plan {
    cancelled: live.filter(each => dropped.has(each.source) and ends_with_wording(each)),
    kept: live.filter(each => dropped.has(each.source) and not ends_with_wording(each)),
    restored: live.filter(each => introduced.has(each.source)),
    added: @introduced.filter(source => not ordered.has(source)),
  }
}

fn ends_with_wording(each: Line) -> Bool {
  match each.status {
    :ordered => true
    :delivered => each.kind is :reused
    :rejected | :accepted | :cancelled => false
  }
}

spec fn is_waiting_copy(each: Line) -> Bool { each.kind is :reused and each.status is :delivered }

spec fn is_ordered(source: Source, lines: [Line]) -> Bool {
  any each in lines { each.source == source and each.status is not :cancelled }
}
