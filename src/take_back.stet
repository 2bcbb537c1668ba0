// Decides whether an acceptance can be taken back, and which reused lines go with it.
import sql { Row }
import ./context { Context }
import ./line { Line }

pub type Refusal = not_accepted | already_billed

// `is_accepted` is about the translation, since its line may have been accepted with a later one.
pub fn refusal(is_accepted: Bool, its_line: Line) -> Refusal? {
  claim (result == :not_accepted) == not is_accepted
  claim if is_accepted and its_line.invoice_id is none { result is none }

  // No approved invoice is left standing for rejected work, which could be ordered again.
  claim if its_line.invoice_id is not none { result is not none }

  if not is_accepted { return :not_accepted }
  if its_line.invoice_id is not none { return :already_billed }
  none
}

// Another line with the same translated text, for the same wording and language.
pub data Twin is Row { line: Line, context: Context?, translation_id: Int, has_reviewer: Bool }

// Returns the reused lines that no reviewer's acceptance stands behind.
pub fn unsupported(twins: [Twin]) -> List<Twin> {
  claim every twin: Twin {
    result.has(twin) == (twins.has(twin) and not may_stay(twin, twins))
  }

  // Nobody else's verdict is overruled, and no agency's work is touched.
  claim every twin in result {
    twin.line.kind is :reused and not was_read_and_accepted(twin)
  }

  // One pass is enough: whatever still ships was accepted in its context, on a line that stays.
  claim every twin in twins {
    if twin.line.status is :accepted and twin.context is not none and not result.has(twin) {
      any other in twins {
        was_read_and_accepted(other) and other.context == twin.context and not result.has(other)
      }
    }
  }

  reviewed = twins.filter(twin => twin.has_own_acceptance())
  contexts = Set.of(reviewed.filter_map(twin => twin.context))
  twins.filter(twin => {
    if twin.line.kind is not :reused or twin.has_own_acceptance() { return false }
    if twin.line.status is not :accepted { return reviewed.is_empty() }
    not (twin.context is some(own) and contexts.has(own))
  })
}

fn Twin.has_own_acceptance(self) -> Bool {
  @line.status is :accepted and (@line.kind is not :reused or @has_reviewer)
}

// Only a reused line can have skipped review.
spec fn was_read_and_accepted(twin: Twin) -> Bool {
  twin.line.status is :accepted and not (twin.line.kind is :reused and not twin.has_reviewer)
}

// This is rule 8 of NOTES.md.
spec fn may_stay(twin: Twin, twins: [Twin]) -> Bool {
  twin.line.kind is not :reused or was_read_and_accepted(twin) or any other in twins {
    was_read_and_accepted(other)
      and if twin.line.status is :accepted {
        twin.context is not none and other.context == twin.context
      }
  }
}
