// A change order records how an order's work or price has changed since it was placed.
import error
import format
import json { Json }
import sql { Row }
import server/db { Page, Tx }
import server/http
import server/owned
import server/row
import server/verbs { Verbs }
import ./access { ChangeItems, ChangeOrders, Editable, Reviewer, Viewer, Writer }
import ./changes { Action, Changed, Draft }
import ./context { contexts_in, with_contexts }
import ./discounts
import ./library { Library }
import ./line { Line, Source }
import ./pricing { Terms }
import ./rates { Money }
import ./repricing { Repriced }
import ./reuse
import ./source_edit { Edit }
import ./manuals

pub fn add_routes(edit router: http.Router<access.Credential>) {
  router.query("GET /orders/:id/change-orders", list_change_orders)
  router.query("GET /change-orders/:id", show_change_order)
}

// ## Issuing them

pub data Issued is Json, Row { id: Int, order_id: Int, number: Int, amount: Money }

// Brings each of the manual's open orders up to date with an edit.
pub fn follow_edit(
  writer: Writer,
  edit tx: Tx,
  manual_id: Int,
  before: [Source],
  after: [Source],
) -> List<Issued> {
  orders = tx.all<Terms>(
    "select * from {writer.orders()} where manual_id = {manual_id} and is_open order by id"
  )
  if orders.is_empty() { return [] }

  (edited, contexts) = (Edit.between(before, after), contexts_in(after))
  keys = (edited.dropped + edited.introduced).map(source => source.key)
  library = library_for(writer, edit tx, edited)
  var issued = List<Issued>()
  for order in orders {
    plan = edited.plan(tx.all<Line>("""
      select * from {writer.lines()}
      where manual_id = {manual_id} and language = {order.language} and status <> 'cancelled'
        and key = any({keys}::text[])
      order by id
      """))

    // This comes first, so that a wording that's never translated earns its successor no discount.
    cancel(writer, edit tx, plan.cancelled)
    wanted = with_contexts(plan.added, contexts)
    added = pricing.add_lines(writer, edit tx, library, order, wanted, plan.cancelled)
    repriced = discounts.reprice(writer, edit tx, library, order.language, plan.cancelled, added)

    // A line from an order that has been closed is no concern of this one's agency.
    kept = plan.kept.filter(each => each.order_id == order.id)
    restored = plan.restored.filter(each => each.order_id == order.id)
    issued += issue(edit tx, writer.change_orders(), writer.change_items(), Changed {
      cancelled: plan.cancelled,
      repriced,
      kept,
      restored,
      added,
    })
  }

  issued
}

// Cancels some of a closed order's lines, though their source hasn't changed. If the manual has
// been ordered again, the open order gets those passages that it still has.
pub fn withdraw(writer: Writer, edit tx: Tx, order: Terms, lines: [Line]) -> List<Issued> {
  open = open_order_for(edit tx, writer.orders().read_only(), order)
  var passages = List<Source>()
  if open is not none {
    passages = manuals.current_sources(edit tx, writer.passages().read_only(), order.manual_id)
  }

  freed = Set.of(lines.map(each => each.source))
  edited = Edit { dropped: freed.keys(), introduced: passages.filter(source => freed.has(source)) }
  library = library_for(writer, edit tx, edited)
  cancel(writer, edit tx, lines)
  repriced = discounts.reprice(writer, edit tx, library, order.language, lines, [])
  var added = List<Line>()
  if open is some(next) {
    wanted = with_contexts(edited.introduced, contexts_in(passages))
    added = pricing.add_lines(writer, edit tx, library, next, wanted, cancelled: [])
  }

  changed = Changed { cancelled: lines, repriced, added }
  issue(edit tx, writer.change_orders(), writer.change_items(), changed)
}

// It's for the same manual and language as `order`, and may be that one.
fn open_order_for(edit tx: Tx, orders: sql.Rows<access.Orders>, order: Terms) -> Terms? {
  tx.one<Terms>("""
    select * from {orders}
    where manual_id = {order.manual_id} and language = {order.language} and is_open
    """)
}

// Cancels an order's rejected reused lines, and gives their passages to the agency of the manual's
// open order. That's the same one, unless an acceptance has been taken back since it was closed.
pub fn replace_reused(
  reviewer: Reviewer,
  edit tx: Tx,
  order_id: Int,
  rejected: [Line],
  comment: Str,
) {
  ids = rejected.map(each => each.id)
  tx.must_change("""
    update {reviewer.lines()} set status = 'cancelled', reuse_rejection = {comment}
    where id = any({ids})
    """)

  own = row.required(tx.find<Terms>(reviewer.orders(), order_id))
  open = open_order_for(edit tx, reviewer.orders(), own)
  var added = List<Line>()
  if open is some(order) {
    sources = Set.of(rejected.map(each => each.source))
    wanted = manuals.find_current(edit tx, reviewer.passages(), order.manual_id, sources)
    added = pricing.add_replacements(reviewer, edit tx, order, wanted, comment)
  }

  changed = Changed { cancelled: rejected, repriced: [], added }
  _ = issue(edit tx, reviewer.change_orders(), reviewer.change_items(), changed)
}

fn library_for(writer: Writer, edit tx: Tx, edited: Edit) -> Library {
  dropped = edited.dropped.map(source => source.wording_id)
  introduced = edited.introduced.map(source => source.wording_id)
  discounted = discounts.wordings_based_on(writer, edit tx, dropped)
  Library.around(edit tx, writer.wordings().read_only(), introduced + discounted)
}

fn cancel(writer: Writer, edit tx: Tx, lines: [Line]) {
  if lines.is_empty() { return }
  ids = lines.map(each => each.id)
  tx.execute("update {writer.lines()} set status = 'cancelled' where id = any({ids})")
  reuse.withdraw_translations(writer, edit tx, lines)
}

data NewItem is Row { change_order_id: Int, line_id: Int, action: Action, amount: Money }

fn issue(
  edit tx: Tx,
  change_orders: Editable<ChangeOrders>,
  change_items: Editable<ChangeItems>,
  changed: Changed,
) -> List<Issued> {
  var issued = List<Issued>()
  for draft in changed.drafts() {
    Draft { order_id, amount, items } = draft
    earlier =
      row.required(tx.one<Int>("select count(*) from {change_orders} where order_id = {order_id}"))
    added = row.required(tx.execute_one<Issued>("""
      insert into {change_orders} (order_id, number, amount)
      values ({order_id}, {earlier + 1}, {amount}) returning *
      """))
    _ = tx.insert_all(change_items, items.map(change => NewItem {
      change_order_id: added.id,
      line_id: change.line_id,
      action: change.action,
      amount: change.amount,
    }))

    issued.push(added)
  }

  issued
}

// ## Reading them

data Summary is Json, Row { id: Int, order_id: Int, number: Int, amount: Money, issued_at: Moment }

fn list_change_orders(
  viewer: Viewer,
  edit tx: Tx,
  id: Int,
  paging: owned.Wanted<100>,
) -> Page<Summary> {
  _ = error.found(tx.find<Terms>(viewer.orders(), id))
  tx.page<Summary>(viewer.change_orders().where("order_id = {id}"), "number", paging.page())
}

data Item is Json, Row { line_id: Int, key: Text, source: Text, action: Action, amount: Money }
data ChangeOrder is Json { summary: format.Flat<Summary>, items: List<Item> }

fn show_change_order(viewer: Viewer, edit tx: Tx, id: Int) -> ChangeOrder {
  summary = error.found(tx.find<Summary>(viewer.change_orders(), id))
  items = tx.all<Item>("""
    select line_id, key, text as source, action, amount
    from {viewer.change_items()}
    join {viewer.lines()} on line.id = line_id
    join {viewer.wordings()} on wording.id = wording_id
    where change_order_id = {id} order by line_id, action
    """)
  ChangeOrder { summary: format.Flat(summary), items }
}
