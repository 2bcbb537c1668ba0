// An order asks one agency to translate one manual into one language.
import error
import json { Json }
import sql { Row }
import server/db { Page, Tx }
import server/http { Created }
import server/owned
import server/row
import server/row_ids { Id }
import server/verbs { Verbs }
import ./access { Lines, Orders, Viewer, Writer }
import ./change_orders { Issued }
import ./context { contexts_in, with_contexts }
import ./language { Language }
import ./library { Library }
import ./line { Line, Source, Status }
import ./manuals { Manual }
import ./pricing { Terms }
import ./rates { Match, Money, Rates }
import ./source_edit { Edit }
import ./turns
import ./arrivals

pub fn add_routes(edit router: http.Router<access.Credential>) {
  turns.change(edit router, "POST /orders", place_order)
  turns.change(edit router, "POST /orders/:id/close", close_order, effect: arrivals.closes_order)
  router.query("GET /orders", list_orders)
  router.query("GET /orders/:id", show_order)
  router.query("GET /orders/:id/lines", list_lines)
}

data Order is Json, Row {
  id: Id<Orders>,
  manual_id: Int,
  language: Language,
  agency_id: Int,
  rates: Rates,
  reuse: Bool,
  is_open: Bool,
  first_total: Money,
  total: Money,
  accepted: Money,
  billed: Money,
  saved: Money,  // what its reused lines would have cost as repeats
}

// An order lacks a first total only while `place_order` is adding its lines.
fn with_totals(orders: sql.Rows<Orders>, lines: sql.Rows<Lines>) -> sql.Rows<Order> {
  """
    select translation_order.*, sums.* from {orders}, lateral (
      select coalesce(sum(price) filter (where status <> 'cancelled'), 0) as total,
        coalesce(sum(price) filter (where status = 'accepted'), 0) as accepted,
        coalesce(sum(price) filter (where invoice_id is not null), 0) as billed,
        coalesce(sum(saving) filter (where status <> 'cancelled'), 0) as saved
      from {lines} where order_id = translation_order.id) sums
    where first_total is not null
    """
}

data NewOrder is Json { manual_id: Int, language: Language, agency_id: Int, reuse: Bool = false }

fn place_order(writer: Writer, edit tx: Tx, new: NewOrder) -> Created<Order> {
  _ = error.found(tx.find<Manual>(writer.manuals(), new.manual_id))
  rates = tx.one<Rates>("""
    select * from {writer.rate_cards()}
    where agency_id = {new.agency_id} and language = {new.language}
    """)
    else fail error.conflict("That agency has no rates for that language.", code: "no_rates")

  // The order keeps these rates, even if the agency's change.
  order = tx.execute_one<Terms>("""
    insert into {writer.orders()}
      (manual_id, language, agency_id, new_rate, similar_rate, repeat_rate, reuse)
    values
      ({new.manual_id}, {new.language}, {new.agency_id}, {rates.new}, {rates.similar},
        {rates.repeat}, {new.reuse})
    on conflict (manual_id, language) where is_open do nothing returning *
    """)
    else fail error.conflict("That language has an open order.", code: "already_ordered")

  passages = manuals.current_sources(edit tx, writer.passages().read_only(), order.manual_id)
  sources = sources_to_order(writer, edit tx, order, passages)
  if sources.is_empty() {
    fail error.conflict("Every passage has been translated.", code: "nothing_to_order")
  }

  library =
    Library.around(edit tx, writer.wordings().read_only(), sources.map(source => source.wording_id))
  wanted = with_contexts(sources, contexts_in(passages))
  added = pricing.add_lines(writer, edit tx, library, order, wanted, cancelled: [])
  total = added.sum(each => each.price)
  tx.must_change("update {writer.orders()} set first_total = {total} where id = {order.id}")

  orders = with_totals(writer.orders().read_only(), writer.lines().read_only())
  Created(row.required(tx.find<Order>(orders, order.id)))
}

// Leaves out the passages that earlier orders have translated.
fn sources_to_order(writer: Writer, edit tx: Tx, order: Terms, current: [Source]) -> List<Source> {
  earlier = tx.all<Line>("""
    select * from {writer.lines()}
    where manual_id = {order.manual_id} and language = {order.language} and status <> 'cancelled'
    """)
  Edit.between([], current).plan(earlier).added
}

data Closed is Json { change_orders: List<Issued> }

// Ends a job, so that edits no longer change it, and another agency can be given what's left.
// Taking back an acceptance leaves more, and then the order can be closed again.
fn close_order(writer: Writer, edit tx: Tx, id: Int) -> Closed {
  order = error.found(tx.find<Terms>(writer.orders(), id))
  closed =
    tx.execute_and_count("update {writer.orders()} set is_open = false where id = {id} and is_open")
  lines = tx.all<Line>("select * from {writer.lines()} where order_id = {id} order by id")
  if closed == 0 and lines.all(each => each.status is :accepted | :cancelled) {
    fail error.conflict("That order is closed.", code: "already_closed")
  }

  unfinished = cancelled_by_closing(lines)
    else fail error.conflict("Some deliveries haven't been reviewed.", code: "review_pending")
  Closed { change_orders: change_orders.follow_closing(writer, edit tx, order, unfinished) }
}

// Returns none if the order can't be closed yet.
fn cancelled_by_closing(lines: [Line]) -> List<Line>? {
  claim (result is none) == lines.any(each => each.status is :delivered)

  // Closing an order is no way to get out of paying for good work, or for work that may be good.
  claim if result is some(cancelled) {
    every each in cancelled { each.status is :ordered | :rejected }
  }

  claim if result is some(cancelled) {
    cancelled
      == lines.filter(each => each.status is not :accepted and each.status is not :cancelled)
  }

  // Nothing is left that the agency could still deliver, or that another couldn't be given.
  claim if result is some(cancelled) {
    every each in lines { each.status is :accepted | :cancelled or cancelled.has(each) }
  }

  if lines.any(each => each.status is :delivered) { return none }
  lines.filter(each => each.status is :ordered | :rejected)
}

data OrderFilter is http.Query { manual_id: Int? = none }

fn list_orders(
  viewer: Viewer,
  edit tx: Tx,
  filter: OrderFilter,
  paging: owned.Wanted<100>,
) -> Page<Order> {
  var orders = viewer.orders()
  if filter.manual_id is some(id) { orders = orders.where("manual_id = {id}") }
  tx.page<Order>(with_totals(orders, viewer.lines()), "id", paging.page())
}

fn show_order(viewer: Viewer, edit tx: Tx, id: Int) -> Order {
  error.found(tx.find<Order>(with_totals(viewer.orders(), viewer.lines()), id))
}

data LineView is Row {
  id: Int,
  key: Text,
  source: Text,
  words: Int,
  kind: Match,
  price: Money,
  status: Status,
  invoice_id: Int?,
  is_current: Bool,    // whether the manual still has this passage, in this wording
  translation: Text?,  // the latest that was delivered
  comment: Text?,      // its reviewer's, or before any delivery, why reuse was rejected

  // For a similar passage or a repeat, what it's based on, once that has been accepted. Of several
  // it's the earliest, since the order that rows are stored in shows which have been billed.
  earlier_source: Text?,
  earlier_translation: Text?,
}

LineView is Json { writes_null = true }

data LineFilter is http.Query { status: Status? = none }

fn list_lines(
  viewer: Viewer,
  edit tx: Tx,
  id: Int,
  filter: LineFilter,
  paging: owned.Wanted<500>,
) -> Page<LineView> {
  _ = error.found(tx.find<Terms>(viewer.orders(), id))
  var lines = viewer.lines().where("order_id = {id}")
  if filter.status is some(status) { lines = lines.where("status = {status}") }
  views: sql.Rows<LineView> = """
    select line.*, wording.text as source, wording.words, latest.text as translation,
      case when latest.id is null then line.reuse_rejection else latest.comment end as comment,
      earlier.source as earlier_source, earlier.translation as earlier_translation,
      exists (
        select 1 from {viewer.passages()}
        where passage.manual_id = line.manual_id and passage.key = line.key
          and passage.wording_id = line.wording_id
      ) as is_current
    from {lines} join {viewer.wordings()} on wording.id = line.wording_id
    left join lateral (
      select * from {viewer.translations()} where line_id = line.id order by id desc limit 1
    ) latest on true
    left join lateral (
      select * from {viewer.accepted_work()} accepted
      where accepted.language = line.language and accepted.wording_id = line.based_on
        and accepted.rank < {line.rank} and line.status <> 'cancelled'
      order by accepted.rank limit 1
    ) earlier on true
    """
  tx.page<LineView>(views, "id", paging.page())
}
