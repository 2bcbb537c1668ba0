// A line is one passage, in one exact wording, that's been ordered in one language. A passage has
// at most one line for each wording and language, apart from those that were cancelled.
import json { Json }
import sql { Row }
import ./rates { Match, Money }

// One passage in one exact wording. Identical texts have the same wording_id, in every manual.
pub data Source is Row { key: Text, wording_id: Int }

// A line that's `delivered` is waiting for a reviewer, and one that's `rejected` for a correction.
pub type Status = ordered | delivered | rejected | accepted | cancelled
pub Status is Json
pub Status is Row

pub data Line is Row {
  id: Int,
  order_id: Int,
  source: Source,
  kind: Match,
  status: Status,
  price: Money,
  invoice_id: Int? = none,      // the approved invoice that billed it
  based_on: Int? = none,        // the wording that its discount rests on
  inherited_rank: Int? = none,  // that of the line whose place it took
}

// Of two lines, the one with the lower rank is the earlier.
pub fn Line.rank(self) -> Int { @inherited_rank else @id }

// The index line_accepted_by_rank has the same expression.
pub const rank: Sql = "coalesce(line.inherited_rank, line.id)"
