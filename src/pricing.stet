// Prices an order's lines against all that has been ordered in their language.
import sql { Row }
import server/db { Tx }
import ./access { Lines, Reviewer, Writer }
import ./context { Context, contexts_in }
import ./language { Language }
import ./library { Library, RankedWording }
import ./line { Line, Source, Status }
import ./matching { Comparison }
import ./memory { Choice, Wanted }
import ./rates { Match, Money, Rates, WordCount }
import ./renumbering
import ./reuse

// What pricing needs to know of an order.
pub data Terms is Row { id: Int, manual_id: Int, language: Language, rates: Rates, reuse: Bool }

data NewLine is Row {
  order_id: Int,
  manual_id: Int,
  language: Language,
  source: Source,
  context: Context,
  kind: Match,
  based_on: Int?,
  price: Money,
  status: Status = :ordered,
  reused_from: Int? = none,  // the line whose translation it takes
  saving: Money = 0,
  reuse_rejection: Text? = none,
  inherited_rank: Int? = none,
}

fn Terms.new_line(
  self,
  wanted: Wanted,
  words: WordCount,
  found: Comparison,
  reused: Choice?,
) -> NewLine {
  claim if reused is some(choice) {
    result.kind is :reused
      and result.price == 0
      and result.saving == @rates.price(:repeat, words)
      and result.reused_from == choice.line_id
      and result.status == if choice.skips_review { Status.accepted } else { :delivered }
  } else {
    result.status is :ordered and result.price == @rates.price(found.kind, words)
  }

  // Only a line that's based on a wording is ever priced again.
  claim if reused is not none { result.based_on is none }

  ordered = NewLine {
    order_id: @id,
    manual_id: @manual_id,
    language: @language,
    source: wanted.source,
    context: wanted.context,
    kind: found.kind,
    based_on: found.based_on,
    price: @rates.price(found.kind, words),
  }

  choice = reused else return ordered
  NewLine {
    ..ordered,
    kind: :reused,
    based_on: none,
    price: @rates.price(:reused, words),
    status: if choice.skips_review { :accepted } else { :delivered },
    reused_from: choice.line_id,
    saving: @rates.price(:repeat, words),
  }
}

// Adds a line to the order for each source. Each is later than all before it, unless it takes the
// place of one that the same edit has `cancelled`.
pub fn add_lines(
  writer: Writer,
  edit tx: Tx,
  library: Library,
  order: Terms,
  sources: [Source],
  contexts: Map<Source, Context>,
  cancelled: [Line] = [],
) -> List<Line> {
  if sources.is_empty() { return [] }
  wanted = sources.map(source => Wanted { source, context: contexts[source] })
  choices = reuse.choose(writer, edit tx, order, wanted)
  var for_agency = List<Source>()
  for at, source in sources {
    if choices[at] is none { for_agency.push(source) }
  }

  var places = Map<Source, Line>()
  for at, predecessor in renumbering.predecessors(cancelled, for_agency) {
    if predecessor is some(gone) { places[for_agency[at]] = gone }
  }

  var earlier = library.first_lines(edit tx, writer.lines().read_only(), order.language)
  earlier += places.map((source, gone) => RankedWording {
    rank: gone.rank(),
    wording_id: source.wording_id,
  })

  earlier.sort_by_int(each => each.rank)
  var comparisons =
    library.compare(edit tx, earlier, for_agency.filter(source => not places.has(source)))
  for source, gone in places {
    comparisons[source] = Comparison { kind: gone.kind, based_on: gone.based_on }
  }

  reused = Comparison { kind: :reused, based_on: none }
  lines = List.filled_by(sources.size, at => {
    found = if choices[at] is none { comparisons[sources[at]] } else { reused }
    priced =
      order.new_line(wanted[at], library.wording(sources[at].wording_id).words, found, choices[at])
    NewLine { ..priced, inherited_rank: places.get(sources[at])?.rank() }
  })

  added = save_lines(edit tx, writer.lines(), order, lines)
  reuse.copy_translations(writer, edit tx, added)
  added
}

// Orders the passages whose reuse has been rejected, if the manual still has them. Each is a
// repeat, unless the agency's line that was copied has since been taken back and cancelled.
pub fn add_replacements(
  reviewer: Reviewer,
  edit tx: Tx,
  order: Terms,
  rejected: Set<Source>,
  comment: Str,
) -> List<Line> {
  passages = reviewer.passages().where("manual_id = {order.manual_id}")
  keys = rejected.map(source => source.key)
  positions = tx.all<Int>("select position from {passages} where key = any({keys}::text[])")
  with_previous = positions + positions.map(position => position - 1)
  nearby = tx.all<Source>(
    "select key, wording_id from {passages} where position = any({with_previous}) order by position"
  )
  contexts = contexts_in(nearby)
  sources = nearby.filter(source => rejected.has(source))

  wording_ids = Set.of(sources.map(source => source.wording_id))
  (wordings, stored) = (reviewer.wordings(), reviewer.lines().read_only())
  (library, earlier) =
    Library.for_likely_repeats(edit tx, wordings, stored, order.language, wording_ids)
  comparisons = library.compare(edit tx, earlier, sources)
  lines = sources.map(source => {
    wanted = Wanted { source, context: contexts[source] }
    words = library.wording(source.wording_id).words
    NewLine { ..order.new_line(wanted, words, comparisons[source], none), reuse_rejection: comment }
  })

  save_lines(edit tx, reviewer.lines(), order, lines)
}

fn save_lines(
  edit tx: Tx,
  lines: access.Editable<Lines>,
  order: Terms,
  new: [NewLine],
) -> List<Line> {
  _ = tx.insert_all(lines, new)
  tx.all<Line>(
    "select * from {lines} where order_id = {order.id} order by id desc limit {new.size}"
  )
}
