// Decides whether an acceptance can be taken back.
import ./line { Line }

pub type Refusal = not_accepted | already_billed

// `is_accepted` is about the translation, since its line may have been accepted with a later one.
pub fn refusal(is_accepted: Bool, its_line: Line) -> Refusal? {
  claim (result == :not_accepted) == not is_accepted
  claim if is_accepted and its_line.invoice_id is none { result is none }

  // No approved invoice is left standing for rejected work, which could be ordered again.
  claim if its_line.invoice_id is not none { result is not none }

  if not is_accepted { return :not_accepted }
  if its_line.invoice_id is not none { return :already_billed }
  none
}
