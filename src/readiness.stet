// Which passages keep a manual from shipping in a language.
import json { Json }
import ./line { Line, Source }

pub type Reason = not_ordered | awaiting_delivery | awaiting_review | rejected
pub Reason is Json

pub data Blocker { source: Source, reason: Reason }

// `lines` are the manual's, in one language.
pub fn blockers(passages: [Source], lines: [Line]) -> List<Blocker> {
  claim every source: Source {
    result.any(blocker => blocker.source == source)
      == (passages.has(source) and not is_translated(source, lines))
  }

  // Nothing ships with a passage that's missing, unreviewed or translated from an older wording.
  claim result.is_empty() == every passage in passages { is_translated(passage, lines) }

  accepted = Set.of(lines.filter(each => each.status is :accepted).map(each => each.source))
  reasons = reasons_for(lines)
  passages.filter(source => not accepted.has(source)).map(source => {
    Blocker { source, reason: reasons.get(source) else :not_ordered }
  })
}

spec fn is_translated(passage: Source, lines: [Line]) -> Bool {
  any each in lines {
    each.source.key == passage.key
      and each.source.wording_id == passage.wording_id
      and each.status is :accepted
  }
}

fn reasons_for(lines: [Line]) -> Map<Source, Reason> {
  var reasons = Map<Source, Reason>()
  for each in lines {
    match each.status {
      :ordered => reasons[each.source] = :awaiting_delivery
      :delivered => reasons[each.source] = :awaiting_review
      :rejected => reasons[each.source] = :rejected
      :accepted | :cancelled => {}
    }
  }

  reasons
}
