// Ends the discounts that rested on work which has been cancelled. Otherwise an agency would
// translate a text from scratch, and be paid for a repeat. repricing.stet decides the new prices.
import json { Json }
import sql
import server/db { Tx }
import ./access { Lines, Writer }
import ./language { Language }
import ./library { Library, RankedWording }
import ./line { Line }
import ./pacer { Pacer }
import ./rates { Match, Money }
import ./repricing { Discounted, Remaining, Repriced }

// The wordings of the lines that may need a new price if lines with these wordings are cancelled.
// Billed lines count too, or which similar text is found could show what another agency has billed.
pub fn wordings_based_on(writer: Writer, edit tx: Tx, wording_ids: [Int]) -> List<Int> {
  tx.all<Int>("select distinct wording_id from {discounted_by(writer, wording_ids)}")
}

fn discounted_by(writer: Writer, wording_ids: [Int]) -> sql.Rows<Lines> {
  writer.lines().read_only().where("based_on = any({wording_ids}) and status <> 'cancelled'")
}

// Prices again the lines, in any order, whose discount was for work that has now been cancelled. A
// line that's been billed is settled, so it's left out. `added` have been added since the
// cancellation, and the library has to be around the `wordings_based_on` the cancelled lines.
pub fn reprice(
  writer: Writer,
  edit tx: Tx,
  library: Library,
  language: Language,
  cancelled: [Line],
  added: [Line],
) -> List<Repriced> {
  gone = wordings_gone(cancelled, added)
  if gone.is_empty() { return [] }

  new_rank = first_new_rank(added)
  discounted = tx.all<Discounted>("""
    select line.*, {line.rank} as rank, new_rate, similar_rate, repeat_rate
    from {discounted_by(writer, gone)} join {writer.orders()} on translation_order.id = order_id
    where line.language = {language} and invoice_id is null and {line.rank} < {new_rank}
    """)
  if discounted.is_empty() { return [] }

  first_lines = library.first_lines(edit tx, writer.lines().read_only(), language)
  remaining = in_rank_order(library, first_lines.filter(first => first.rank < new_rank), discounted)
  var pace = Pacer()
  repriced = repricing.reprice(remaining, () => pace.pause_if_due(edit tx)).filter_map(each => each)
  save_prices(writer, edit tx, repriced)

  // A line whose discount now rests on another wording costs the same, and needs no change order.
  repriced.filter(each => each.found.kind != each.was.kind)
}

// The wordings that may have stopped earning a discount. A reused line never earned one, and a line
// whose place has been taken leaves each as it was.
fn wordings_gone(cancelled: [Line], added: [Line]) -> List<Int> {
  taken = Set.of(added.filter_map(each => each.inherited_rank))
  cancelled
    .filter(each => each.kind is not :reused and not taken.has(each.rank()))
    .map(each => each.source.wording_id)
}

// The lines from this rank on were priced without the cancelled work, so they're right already. A
// renumbered line isn't among them, since it has the rank and the price of an older one.
fn first_new_rank(added: [Line]) -> Int {
  ranks = added.filter_map(each => if each.inherited_rank is none { each.rank() } else { none })
  ranks.min() else Int.max_value()
}

// A line that's in both lists comes once.
fn in_rank_order(
  library: Library,
  first_lines: [RankedWording],
  discounted: [Discounted],
) -> List<Remaining> {
  by_rank = Map.of(discounted, each => (each.rank, each))
  var lines = first_lines.filter(first => not by_rank.has(first.rank))
  lines += discounted.map(each => RankedWording { rank: each.rank, wording_id: each.wording_id })
  lines.sort_by_int(each => each.rank)
  lines.map(each => Remaining {
    wording_id: each.wording_id,
    text: library.wording(each.wording_id).text,
    words: library.wording(each.wording_id).words,
    discounted: by_rank.get(each.rank),
  })
}

data NewPrice is Json { kind: Match, based_on: Int?, price: Money }

// This is one statement, since an edit can reprice thousands of lines. The inner `select` has
// Postgres parse the JSON only once.
fn save_prices(writer: Writer, edit tx: Tx, repriced: [Repriced]) {
  ids = repriced.map(each => each.was.id)
  by_id = Map.of(
    repriced,
    each => (
      "{each.was.id}",
      NewPrice { kind: each.found.kind, based_on: each.found.based_on, price: each.price },
    ),
  )
  tx.execute("""
    update {writer.lines()} set (kind, based_on, price) = (
      select * from jsonb_to_record((select {json.encode(by_id)}::text::jsonb) -> line.id::text)
        as found (kind text, based_on bigint, price numeric))
    where id = any({ids})
    """)
}
