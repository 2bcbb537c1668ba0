// Which passages keep a manual from shipping in a language, and its translation once none does.
import json { Json }
import sql { Row }
import ./line { Line, Source, Status }

pub type Reason = not_ordered | awaiting_delivery | awaiting_review | rejected
pub Reason is Json

pub data Blocker { source: Source, reason: Reason }

// `lines` are the manual's, in one language.
pub fn blockers(passages: [Source], lines: [Line]) -> List<Blocker> {
  claim every source: Source {
    result.any(blocker => blocker.source == source)
      == (passages.has(source) and not is_translated(source, lines))
  }

  // Nothing ships with a passage that's missing, unreviewed or translated from an older wording.
  claim result.is_empty() == every passage in passages { is_translated(passage, lines) }

  claim every blocker in result { explains(blocker.reason, blocker.source, lines) }

  accepted = Set.of(lines.filter(each => each.status is :accepted).map(each => each.source))
  reasons = reasons_for(lines)
  passages.filter(source => not accepted.has(source)).map(source => {
    Blocker { source, reason: reasons.get(source) else :not_ordered }
  })
}

spec fn is_translated(passage: Source, lines: [Line]) -> Bool {
  any each in lines {
    each.source.key == passage.key
      and each.source.wording_id == passage.wording_id
      and each.status is :accepted
  }
}

spec fn has_status(source: Source, status: Status, lines: [Line]) -> Bool {
  any each in lines { each.source == source and each.status == status }
}

spec fn explains(reason: Reason, source: Source, lines: [Line]) -> Bool {
  match reason {
    :not_ordered => every each in lines { each.source != source or each.status is :cancelled }
    :awaiting_delivery => has_status(source, :ordered, lines)
    :awaiting_review => has_status(source, :delivered, lines)
    :rejected => has_status(source, :rejected, lines)
  }
}

fn reasons_for(lines: [Line]) -> Map<Source, Reason> {
  claim every source, reason in result { explains(reason, source, lines) }
  claim every each in lines {
    each.status is :accepted | :cancelled or result.has(each.source)
  }

  var reasons = Map<Source, Reason>()
  for each in lines {
    match each.status {
      :ordered => reasons[each.source] = :awaiting_delivery
      :delivered => reasons[each.source] = :awaiting_review
      :rejected => reasons[each.source] = :rejected
      :accepted | :cancelled => {}
    }
  }

  reasons
}

pub data AcceptedText is Row { translation_id: Int, text: Text }
pub data TranslatedPassage is Json { key: Text, text: Text, translation_id: Int }

// `accepted` has the translations that reviewers have accepted. Returns none if a passage lacks
// one.
pub fn translate(
  passages: [Source],
  accepted: Map<Source, AcceptedText>,
) -> List<TranslatedPassage>? {
  claim (result is not none) == every passage in passages { accepted.has(passage) }

  // No passage is left out, out of place, or given the translation of another, or its id.
  claim if result is some(manual) {
    manual.size == passages.size and every at in 0..passages.size {
      manual[at].key == passages[at].key
        and accepted.get(passages[at]) is some(own)
        and own.text == manual[at].text
        and own.translation_id == manual[at].translation_id
    }
  }

  if not passages.all(source => accepted.has(source)) { return none }
  passages.map(source => TranslatedPassage {
    key: source.key,
    text: accepted[source].text,
    translation_id: accepted[source].translation_id,
  })
}

// Readiness goes by lines' statuses, and the translation by reviewers' verdicts. The database keeps
// those in step, and so a manual is called ready just when all of it can be handed out.
pub proof fn ready_means_whole(
  passages: [Source],
  lines: [Line],
  accepted: Map<Source, AcceptedText>,
) {
  require every passage in passages { is_translated(passage, lines) == accepted.has(passage) }

  claim blockers(passages, lines).is_empty() == (translate(passages, accepted) is not none)
}

test "a manual with a passage missing isn't translated at all" {
  (first, second) = (Source { key: "a", wording_id: 1 }, Source { key: "b", wording_id: 1 })
  var accepted = Map<Source, AcceptedText>()
  accepted[first] = AcceptedText { translation_id: 7, text: "Halt." }
  accepted[Source { ..second, wording_id: 2 }] = AcceptedText { translation_id: 8, text: "Los." }
  expect translate([first], accepted)
    == [TranslatedPassage { key: "a", text: "Halt.", translation_id: 7 }]
  expect translate([first, second], accepted) is none
}
