// Agencies deliver translations in batches.
import error
import json { Json }
import sql { Row }
import unicode
import server/db { Tx }
import server/http { Created }
import server/row
import ./access { Agent }
import ./line { Line, Status }
import ./pricing { Terms }
import ./turns

pub fn add_routes(edit router: http.Router<access.Credential>) {
  turns.change(edit router, "POST /orders/:id/deliveries", deliver)
}

// Returns none unless the request is for the route above. arrivals.stet has to know that while the
// caller signs in, which is before the library names the route, so this reads the path as that
// does.
pub fn order_delivered_to(request: http.Request) -> Int? {
  if request.method != "POST" { return none }
  segments = request.path.split('/').filter_map(segment => segment.percent_decode())
  ["", "orders", id, "deliveries"] = segments else return none
  id.to_int()
}

type Outcome = received | not_ordered | cancelled | in_review | already_accepted

// `status` is none if the order has no such line.
fn outcome_for(status: Status?) -> Outcome {
  // A delivery never replaces what a reviewer is reading or has accepted, or revives cancelled
  // work.
  claim (result is :received) == (status == :ordered or status == :rejected)

  match status else return :not_ordered {
    :ordered | :rejected => :received
    :cancelled => :cancelled
    :delivered => :in_review
    :accepted => :already_accepted
  }
}

type Translation = Text
  where it.char_count() <= 20_000 and not unicode.trim(it).is_empty(),
    "must have 1 to 20000 characters, and not be blank"

data Item is Json { line_id: Int, text: Translation }
type Items = List<Item> where 1 <= it.size <= 10_000
data Batch is Json { translations: Items }

data ItemReceipt is Json { line_id: Int, outcome: Outcome }
data Receipt is Json { id: Int, translations: List<ItemReceipt> }

data NewTranslation is Row { delivery_id: Int, line_id: Int, text: Text }

// Each item is matched by itself. If a line that was cancelled a moment ago failed the whole batch,
// the next edit could cancel the rest before the agency had sent it again.
fn deliver(agent: Agent, edit tx: Tx, id: Int, batch: Batch) -> Created<Receipt> {
  _ = error.found(tx.find<Terms>(agent.orders(), id))
  delivery_id = row.required(
    tx.execute_one<Int>("insert into {agent.deliveries()} (order_id) values ({id}) returning id")
  )

  named = batch.translations.map(item => item.line_id)
  lines = tx.all<Line>("select * from {agent.lines()} where order_id = {id} and id = any({named})")
  var statuses = Map.of(lines, each => (each.id, each.status))
  var receipts = List<ItemReceipt>(), received = List<NewTranslation>()
  for item in batch.translations {
    outcome = outcome_for(statuses.get(item.line_id))
    receipts.push(ItemReceipt { line_id: item.line_id, outcome })
    if outcome is :received {
      statuses[item.line_id] = :delivered
      received.push(NewTranslation { delivery_id, line_id: item.line_id, text: item.text })
    }
  }

  _ = tx.insert_all(agent.translations(), received)
  delivered = received.map(each => each.line_id)
  tx.execute("update {agent.lines()} set status = 'delivered' where id = any({delivered})")
  Created(Receipt { id: delivery_id, translations: receipts })
}
