// Prices an order's lines against all that has been ordered in their language.
import json { Json }
import sql { Row }
import server/db { Tx }
import ./access { Lines, Reviewer, Wordings, Writer }
import ./context { Context, contexts_in }
import ./language { Language }
import ./line { Line, Source, Status }
import ./matching { Comparison, Entry }
import ./memory { Choice, Wanted }
import ./pacer { Pacer }
import ./rates { Match, Money, Rates, WordCount }
import ./renumbering
import ./repricing { Discounted, Remaining, Repriced }
import ./reuse
import ./similarity

// What pricing needs to know of an order.
pub data Terms is Row { id: Int, manual_id: Int, language: Language, rates: Rates, reuse: Bool }

data StoredWording is Row { id: Int, text: Text, words: WordCount }

// Some wordings that need a price, and every other that's similar to one of them. That's the same
// in all languages, so an edit searches the stored wordings once, however many orders it changes.
pub type Library { wordings: Map<Int, StoredWording> }

const search_batch = 2_000

// This is enough if they're all repeats.
fn Library.of_only(edit tx: Tx, wordings: sql.Rows<Wordings>, wording_ids: [Int]) -> Library {
  wanted =
    tx.all<StoredWording>("select id, text, words from {wordings} where id = any({wording_ids})")
  Library { wordings: Map.of(wanted, each => (each.id, each)) }
}

pub fn Library.around(edit tx: Tx, wordings: sql.Rows<Wordings>, wording_ids: [Int]) -> Library {
  var library = Library.of_only(edit tx, wordings, wording_ids)
  if library.wordings.is_empty() { return library }

  var index = similarity.Index(), after = 0, pace = Pacer()
  for _, each in library.wordings {
    pace.pause_if_due(edit tx)
    index.add(each.id, each.text)
  }

  loop {
    batch = tx.all<StoredWording>("""
      select id, text, words from {wordings}
      where id > {after} order by id limit {search_batch}
      """)
    after = batch.last()?.id else return library
    for each in batch {
      pace.pause_if_due(edit tx)
      if not library.wordings.has(each.id) and index.find_similar(each.text) is not none {
        library.wordings[each.id] = each
      }
    }
  }
}

fn Library.wording(self, id: Int) -> read StoredWording {
  @wordings.get(id) else panic("the library was made around each wording that's priced")
}

fn Library.entry(self, wording_id: Int, needs_price: Bool) -> Entry {
  Entry { wording_id, text: @wording(wording_id).text, needs_price }
}

data LineWording is Row { rank: Int, wording_id: Int }

// The earliest line for each of the library's wordings. Nobody is paid for a cancelled or a reused
// line, so those earn no discount.
fn Library.first_lines(
  self,
  edit tx: Tx,
  lines: sql.Rows<Lines>,
  language: Language,
) -> List<LineWording> {
  tx.all<LineWording>("""
    select min({line.rank}) as rank, wording_id from {lines}
    where language = {language} and status <> 'cancelled' and kind <> 'reused'
      and wording_id = any({@wordings.keys()})
    group by wording_id order by 1
    """)
}

// Compares each source with the earlier lines, and with the sources before it.
fn Library.compare(
  self,
  edit tx: Tx,
  earlier: [LineWording],
  sources: [Source],
) -> Map<Source, Comparison> {
  entries = earlier.map(first => @entry(first.wording_id, false))
    + sources.map(source => @entry(source.wording_id, true))
  var pace = Pacer(), found = Map<Source, Comparison>()
  comparisons = matching.compare_in_order(entries, () => pace.pause_if_due(edit tx))
  for at, source in sources {
    found[source] = comparisons[earlier.size + at] else panic("each source needs a price")
  }

  found
}

data NewLine is Row {
  order_id: Int,
  manual_id: Int,
  language: Language,
  source: Source,
  context: Context,
  kind: Match,
  based_on: Int?,
  price: Money,
  status: Status = :ordered,
  reused_from: Int? = none,  // the line whose translation it takes
  saving: Money = 0,
  reuse_rejection: Text? = none,
  inherited_rank: Int? = none,
}

fn Terms.new_line(
  self,
  wanted: Wanted,
  words: WordCount,
  found: Comparison,
  reused: Choice?,
) -> NewLine {
  claim if reused is some(choice) {
    result.kind is :reused
      and result.price == 0
      and result.saving == @rates.price(:repeat, words)
      and result.reused_from == choice.line_id
      and result.status == if choice.skips_review { Status.accepted } else { :delivered }
  } else {
    result.status is :ordered and result.price == @rates.price(found.kind, words)
  }

  // Only a line that's based on a wording is ever priced again.
  claim if reused is not none { result.based_on is none }

  ordered = NewLine {
    order_id: @id,
    manual_id: @manual_id,
    language: @language,
    source: wanted.source,
    context: wanted.context,
    kind: found.kind,
    based_on: found.based_on,
    price: @rates.price(found.kind, words),
  }

  choice = reused else return ordered
  NewLine {
    ..ordered,
    kind: :reused,
    based_on: none,
    price: @rates.price(:reused, words),
    status: if choice.skips_review { :accepted } else { :delivered },
    reused_from: choice.line_id,
    saving: @rates.price(:repeat, words),
  }
}

// Adds a line to the order for each source. Each is later than all before it, unless it takes the
// place of one that the same edit has `cancelled`.
pub fn Library.add_lines(
  self,
  writer: Writer,
  edit tx: Tx,
  order: Terms,
  sources: [Source],
  contexts: Map<Source, Context>,
  cancelled: [Line] = [],
) -> List<Line> {
  if sources.is_empty() { return [] }
  wanted = sources.map(source => Wanted { source, context: contexts[source] })
  choices = reuse.choose(writer, edit tx, order, wanted)
  var for_agency = List<Source>()
  for at, source in sources {
    if choices[at] is none { for_agency.push(source) }
  }

  var places = Map<Source, Line>()
  for at, predecessor in renumbering.predecessors(cancelled, for_agency) {
    if predecessor is some(gone) { places[for_agency[at]] = gone }
  }

  var earlier = @first_lines(edit tx, writer.lines().read_only(), order.language)
  earlier += places.map((source, gone) => LineWording {
    rank: gone.rank(),
    wording_id: source.wording_id,
  })

  earlier.sort_by_int(each => each.rank)
  var comparisons = @compare(edit tx, earlier, for_agency.filter(source => not places.has(source)))
  for source, gone in places {
    comparisons[source] = Comparison { kind: gone.kind, based_on: gone.based_on }
  }

  reused = Comparison { kind: :reused, based_on: none }
  lines = List.filled_by(sources.size, at => {
    found = if choices[at] is none { comparisons[sources[at]] } else { reused }
    priced = order.new_line(wanted[at], @wording(sources[at].wording_id).words, found, choices[at])
    NewLine { ..priced, inherited_rank: places.get(sources[at])?.rank() }
  })

  added = save_lines(edit tx, writer.lines(), order, lines)
  reuse.copy_translations(writer, edit tx, added)
  added
}

// Orders the passages whose reuse has been rejected, if the manual still has them. Each is a
// repeat, unless the agency's line that was copied has since been taken back and cancelled.
pub fn add_replacements(
  reviewer: Reviewer,
  edit tx: Tx,
  order: Terms,
  rejected: Set<Source>,
  comment: Str,
) -> List<Line> {
  passages = reviewer.passages().where("manual_id = {order.manual_id}")
  keys = rejected.map(source => source.key)
  positions = tx.all<Int>("select position from {passages} where key = any({keys}::text[])")
  with_previous = positions + positions.map(position => position - 1)
  nearby = tx.all<Source>(
    "select key, wording_id from {passages} where position = any({with_previous}) order by position"
  )
  contexts = contexts_in(nearby)
  sources = nearby.filter(source => rejected.has(source))

  wording_ids = sources.map(source => source.wording_id)
  (wordings, stored) = (reviewer.wordings(), reviewer.lines().read_only())
  var library = Library.of_only(edit tx, wordings, wording_ids)
  var earlier = library.first_lines(edit tx, stored, order.language)
  if earlier.size < library.wordings.size {
    library = Library.around(edit tx, wordings, wording_ids)
    earlier = library.first_lines(edit tx, stored, order.language)
  }

  comparisons = library.compare(edit tx, earlier, sources)
  lines = sources.map(source => {
    wanted = Wanted { source, context: contexts[source] }
    words = library.wording(source.wording_id).words
    NewLine { ..order.new_line(wanted, words, comparisons[source], none), reuse_rejection: comment }
  })

  save_lines(edit tx, reviewer.lines(), order, lines)
}

fn save_lines(
  edit tx: Tx,
  lines: access.Editable<Lines>,
  order: Terms,
  new: [NewLine],
) -> List<Line> {
  _ = tx.insert_all(lines, new)
  tx.all<Line>(
    "select * from {lines} where order_id = {order.id} order by id desc limit {new.size}"
  )
}

// ## Pricing again after a cancellation

// The wordings of the lines that may need a new price if lines with these wordings are cancelled.
// Billed lines count too, or which similar text is found could show what another agency has billed.
pub fn wordings_based_on(writer: Writer, edit tx: Tx, wording_ids: [Int]) -> List<Int> {
  tx.all<Int>("select distinct wording_id from {discounted_by(writer, wording_ids)}")
}

fn discounted_by(writer: Writer, wording_ids: [Int]) -> sql.Rows<Lines> {
  writer.lines().read_only().where("based_on = any({wording_ids}) and status <> 'cancelled'")
}

// Prices again the lines, in any order, whose discount was for work that has now been cancelled.
// Otherwise an agency would translate a text from scratch, and be paid for a repeat. A line that's
// been billed is settled, so it's left out. `added` have been added since the cancellation.
pub fn Library.reprice_after(
  self,
  writer: Writer,
  edit tx: Tx,
  language: Language,
  cancelled: [Line],
  added: [Line] = [],
) -> List<Repriced> {
  // A reused line earned no discount, and one whose place has been taken leaves each as it was.
  taken = Set.of(added.filter_map(each => each.inherited_rank))
  gone = cancelled
    .filter(each => each.kind is not :reused and not taken.has(each.rank()))
    .map(each => each.source.wording_id)
  if gone.is_empty() { return [] }

  // The lines from this rank on were priced without the cancelled work.
  first_new = added.map(each => each.id).min() else Int.max_value()
  discounted = tx.all<Discounted>("""
    select line.*, {line.rank} as rank, new_rate, similar_rate, repeat_rate
    from {discounted_by(writer, gone)} join {writer.orders()} on translation_order.id = order_id
    where line.language = {language} and invoice_id is null and {line.rank} < {first_new}
    """)
  if discounted.is_empty() { return [] }

  by_rank = Map.of(discounted, each => (each.rank, each))
  var lines = @first_lines(edit tx, writer.lines().read_only(), language)
    .filter(first => first.rank < first_new and not by_rank.has(first.rank))
  lines += discounted.map(each => LineWording { rank: each.rank, wording_id: each.wording_id })
  lines.sort_by_int(each => each.rank)
  remaining = lines.map(each => Remaining {
    wording_id: each.wording_id,
    text: @wording(each.wording_id).text,
    words: @wording(each.wording_id).words,
    discounted: by_rank.get(each.rank),
  })

  var pace = Pacer()
  repriced = repricing.reprice(remaining, () => pace.pause_if_due(edit tx)).filter_map(each => each)
  save_prices(writer, edit tx, repriced)

  // A line whose discount now rests on another wording costs the same, and needs no change order.
  repriced.filter(each => each.found.kind != each.was.kind)
}

data NewPrice is Json { kind: Match, based_on: Int?, price: Money }

// This is one statement, since an edit can reprice thousands of lines. The inner `select` has
// Postgres parse the JSON only once.
fn save_prices(writer: Writer, edit tx: Tx, repriced: [Repriced]) {
  ids = repriced.map(each => each.was.id)
  by_id = Map.of(
    repriced,
    each => (
      "{each.was.id}",
      NewPrice { kind: each.found.kind, based_on: each.found.based_on, price: each.price },
    ),
  )
  tx.execute("""
    update {writer.lines()} set (kind, based_on, price) = (
      select * from jsonb_to_record((select {json.encode(by_id)}::text::jsonb) -> line.id::text)
        as found (kind text, based_on bigint, price numeric))
    where id = any({ids})
    """)
}
