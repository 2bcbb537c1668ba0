// Agencies send invoices, and each is approved or disputed as a whole.
import error
import format
import json { Json }
import sql { Row }
import server/db { Page, Tx }
import server/http { Created }
import server/owned
import server/row
import server/row_ids { Id }
import server/verbs { Verbs }
import ./access { Agent, Invoices, Viewer }
import ./billing { Charge, Finding }
import ./line { Line }
import ./rates { Money }
import ./turns

pub fn add_routes(edit router: http.Router<access.Credential>) {
  turns.change(edit router, "POST /invoices", submit)
  router.query("GET /invoices", list_invoices)
  router.query("GET /invoices/:id", show_invoice)
}

type Status = approved | disputed
Status is Row

data Summary is Json, Row {
  id: Id<Invoices>,
  agency_id: Int,
  number: Text,
  status: Status,
  total: Money,
  payable: Money,
  received_at: Moment,
}

// `price` is the line's when the invoice was checked.
data Item is Json, Row { line_id: Int, amount: Money, price: Money?, finding: Finding }
data Invoice is Json { summary: format.Flat<Summary>, lines: List<Item> }

type Number = Text where 1 <= it.char_count() <= 100
type Total = Money where 0 <= it <= 1_000_000_000_000_000
type Charges = List<Charge> where 1 <= it.size <= 10_000
data NewInvoice is Json { number: Number, total: Total, lines: Charges }

data ItemRow is Row { invoice_id: Int, position: Int, item: Item }

// A disputed invoice is kept on record, but bills nothing, so a corrected one can have its number.
fn submit(agent: Agent, edit tx: Tx, new: NewInvoice) -> Created<Invoice> {
  named = new.lines.map(charge => charge.line_id)
  lines = Map.of(
    tx.all<Line>("select * from {agent.lines()} where id = any({named})"),
    each => (each.id, each),
  )
  audit = billing.audit(new.lines, new.total, lines)

  summary = add_invoice(agent, edit tx, new, audit)
  id = summary.id.value
  if audit.is_approved {
    tx.must_change("update {agent.lines()} set invoice_id = {id} where id = any({named})")
  }

  items = List.filled_by(new.lines.size, at => Item {
    line_id: named[at],
    amount: new.lines[at].amount,
    price: lines.get(named[at])?.price,
    finding: audit.findings[at],
  })

  rows = List.filled_by(items.size, at => ItemRow { invoice_id: id, position: at, item: items[at] })
  _ = tx.insert_all(agent.invoice_items(), rows)
  Created(Invoice { summary: format.Flat(summary), lines: items })
}

fn add_invoice(agent: Agent, edit tx: Tx, new: NewInvoice, audit: billing.Audit) -> Summary {
  same_number = tx.one<Int>(
    "select id from {agent.invoices()} where number = {new.number} and status = 'approved'"
  )
  if same_number is not none {
    fail error.conflict("An invoice with that number has been approved.", code: "number_used")
  }

  status: Status = if audit.is_approved { :approved } else { :disputed }
  total: Money = new.total
  row.required(tx.execute_one<Summary>("""
    insert into {agent.invoices()} (agency_id, number, status, total, payable)
    values ({agent.agency_id}, {new.number}, {status}, {total}, {audit.payable}) returning *
    """))
}

data Filter is http.Query { status: Status? = none }

fn list_invoices(
  viewer: Viewer,
  edit tx: Tx,
  filter: Filter,
  paging: owned.Wanted<100>,
) -> Page<Summary> {
  var invoices = viewer.invoices()
  if filter.status is some(status) { invoices = invoices.where("status = {status}") }
  tx.page<Summary>(invoices, "id", paging.page())
}

fn show_invoice(viewer: Viewer, edit tx: Tx, id: Int) -> Invoice {
  summary = error.found(tx.find<Summary>(viewer.invoices(), id))
  lines =
    tx.all<Item>("select * from {viewer.invoice_items()} where invoice_id = {id} order by position")
  Invoice { summary: format.Flat(summary), lines }
}
