// A change order records how an order's work or price has changed since it was placed.
import error
import format
import json { Json }
import sql { Row }
import server/db { Page, Tx }
import server/http
import server/owned
import server/row
import server/verbs { Verbs }
import ./access { ChangeItems, ChangeOrders, Editable, Reviewer, Viewer, Writer }
import ./changes { Action, Changed, Draft }
import ./context { Wanted, contexts_in, with_contexts }
import ./discounts
import ./language { Language }
import ./library { Library }
import ./line { Line, Source }
import ./pricing { Terms }
import ./rates { Money }
import ./repricing { Repriced }
import ./reuse
import ./source_edit { Edit }
import ./manuals

pub fn add_routes(edit router: http.Router<access.Credential>) {
  router.query("GET /orders/:id/change-orders", list_change_orders)
  router.query("GET /change-orders/:id", show_change_order)
}

// ## Issuing them

pub data Issued is Json, Row { id: Int, order_id: Int, number: Int, amount: Money }

// Brings each of the manual's open orders up to date with an edit.
pub fn follow_edit(
  writer: Writer,
  edit tx: Tx,
  manual_id: Int,
  before: [Source],
  after: [Source],
) -> List<Issued> {
  orders = tx.all<Terms>(
    "select * from {writer.orders()} where manual_id = {manual_id} and is_open order by id"
  )
  if orders.is_empty() { return [] }

  (edited, contexts) = (Edit.between(before, after), contexts_in(after))
  keys = (edited.dropped + edited.introduced).map(source => source.key)
  library = library_for(writer, edit tx, going: edited.dropped, coming: edited.introduced)
  var issued = List<Issued>()
  for order in orders {
    plan = edited.plan(tx.all<Line>("""
      select * from {writer.lines()}
      where manual_id = {manual_id} and language = {order.language} and status <> 'cancelled'
        and key = any({keys}::text[])
      order by id
      """))
    new_work = NewWork { order, wanted: with_contexts(plan.added, contexts) }
    changed = change_lines(writer, edit tx, library, order.language, plan.cancelled, new_work)

    // A line from an order that has been closed is no concern of this one's agency.
    kept = plan.kept.filter(each => each.order_id == order.id)
    restored = plan.restored.filter(each => each.order_id == order.id)
    shown = Changed { ..changed, kept, restored }
    issued += issue(edit tx, writer.change_orders(), writer.change_items(), shown)
  }

  issued
}

// Cancels a closed order's unfinished lines, though their source hasn't changed.
pub fn follow_closing(
  writer: Writer,
  edit tx: Tx,
  order: Terms,
  unfinished: [Line],
) -> List<Issued> {
  freed = unfinished.map(each => each.source)
  new_work = work_for_open_order(
    edit tx,
    writer.orders().read_only(),
    writer.passages().read_only(),
    order,
    freed,
  )
  coming = new_work.map(work => work.wanted.map(each => each.source)) else []
  library = library_for(writer, edit tx, going: freed, coming: coming)
  changed = change_lines(writer, edit tx, library, order.language, unfinished, new_work)
  issue(edit tx, writer.change_orders(), writer.change_items(), changed)
}

// Cancels an order's rejected reused lines, and replaces them. A reviewer can't call
// `change_lines`, and needs less of it: these lines have left the reviewers' queue, and earned no
// discount.
pub fn follow_rejection(
  reviewer: Reviewer,
  edit tx: Tx,
  order_id: Int,
  rejected: [Line],
  comment: Str,
) {
  order = row.required(tx.find<Terms>(reviewer.orders(), order_id))
  freed = rejected.map(each => each.source)
  new_work = work_for_open_order(edit tx, reviewer.orders(), reviewer.passages(), order, freed)

  ids = rejected.map(each => each.id)
  tx.must_change("""
    update {reviewer.lines()} set status = 'cancelled', reuse_rejection = {comment}
    where id = any({ids})
    """)
  var added = List<Line>()
  if new_work is some(work) {
    added = pricing.add_replacements(reviewer, edit tx, work.order, work.wanted, comment)
  }

  changed = Changed { cancelled: rejected, repriced: [], added }
  _ = issue(edit tx, reviewer.change_orders(), reviewer.change_items(), changed)
}

// The passages that an open order gains.
data NewWork { order: Terms, wanted: List<Wanted> }

// When an order loses lines, the manual's open order in that language gets those of their passages
// that the manual still has. That may be the same order. With none, they wait for the next.
fn work_for_open_order(
  edit tx: Tx,
  orders: sql.Rows<access.Orders>,
  passages: sql.Rows<access.Passages>,
  losing: Terms,
  freed: [Source],
) -> NewWork? {
  order = try tx.one<Terms>("""
    select * from {orders}
    where manual_id = {losing.manual_id} and language = {losing.language} and is_open
    """)
  wanted = manuals.find_current(edit tx, passages, order.manual_id, Set.of(freed))
  NewWork { order, wanted }
}

// It can price the passages that are coming, and reprice what rests on those that are going.
fn library_for(writer: Writer, edit tx: Tx, going: [Source], coming: [Source]) -> Library {
  discounted = discounts.wordings_based_on(writer, edit tx, going.map(source => source.wording_id))
  new = coming.map(source => source.wording_id)
  Library.around(edit tx, writer.wordings().read_only(), new + discounted)
}

// Cancelling comes first, so that a wording that's never translated earns its successor no
// discount. Repricing comes last, since a renumbered line keeps others' discounts alive, and may
// lose its own.
fn change_lines(
  writer: Writer,
  edit tx: Tx,
  library: Library,
  language: Language,
  cancelled: [Line],
  new_work: NewWork?,
) -> Changed {
  cancel(writer, edit tx, cancelled)
  var added = List<Line>()
  if new_work is some(work) {
    added = pricing.add_lines(writer, edit tx, library, work.order, work.wanted, cancelled)
  }

  repriced = discounts.reprice(writer, edit tx, library, language, cancelled, added)
  Changed { cancelled, repriced, added }
}

fn cancel(writer: Writer, edit tx: Tx, lines: [Line]) {
  if lines.is_empty() { return }
  ids = lines.map(each => each.id)
  tx.execute("update {writer.lines()} set status = 'cancelled' where id = any({ids})")
  reuse.withdraw_translations(writer, edit tx, lines)
}

data NewItem is Row { change_order_id: Int, line_id: Int, action: Action, amount: Money }

fn issue(
  edit tx: Tx,
  change_orders: Editable<ChangeOrders>,
  change_items: Editable<ChangeItems>,
  changed: Changed,
) -> List<Issued> {
  var issued = List<Issued>()
  for draft in changed.drafts() {
    Draft { order_id, amount, items } = draft
    earlier =
      row.required(tx.one<Int>("select count(*) from {change_orders} where order_id = {order_id}"))
    added = row.required(tx.execute_one<Issued>("""
      insert into {change_orders} (order_id, number, amount)
      values ({order_id}, {earlier + 1}, {amount}) returning *
      """))
    _ = tx.insert_all(change_items, items.map(change => NewItem {
      change_order_id: added.id,
      line_id: change.line_id,
      action: change.action,
      amount: change.amount,
    }))

    issued.push(added)
  }

  issued
}

// ## Reading them

data Summary is Json, Row { id: Int, order_id: Int, number: Int, amount: Money, issued_at: Moment }

fn list_change_orders(
  viewer: Viewer,
  edit tx: Tx,
  id: Int,
  paging: owned.Wanted<100>,
) -> Page<Summary> {
  _ = error.found(tx.find<Terms>(viewer.orders(), id))
  tx.page<Summary>(viewer.change_orders().where("order_id = {id}"), "number", paging.page())
}

data Item is Json, Row { line_id: Int, key: Text, source: Text, action: Action, amount: Money }
data ChangeOrder is Json { summary: format.Flat<Summary>, items: List<Item> }

fn show_change_order(viewer: Viewer, edit tx: Tx, id: Int) -> ChangeOrder {
  summary = error.found(tx.find<Summary>(viewer.change_orders(), id))
  items = tx.all<Item>("""
    select line_id, key, text as source, action, amount
    from {viewer.change_items()}
    join {viewer.lines()} on line.id = line_id
    join {viewer.wordings()} on wording.id = wording_id
    where change_order_id = {id} order by line_id, action
    """)
  ChangeOrder { summary: format.Flat(summary), items }
}
