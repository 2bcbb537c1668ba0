// Adds lines to an order, each priced against all that has been ordered in its language.
import sql { Row }
import server/db { Tx }
import ./access { Lines, Reviewer, Writer }
import ./context { Context, Wanted }
import ./language { Language }
import ./library { Library, RankedWording }
import ./line { Line, Source, Status }
import ./matching { Comparison }
import ./memory { Choice }
import ./rates { Match, Money, Rates, WordCount }
import ./renumbering
import ./reuse

// What pricing needs to know of an order.
pub data Terms is Row { id: Int, manual_id: Int, language: Language, rates: Rates, reuse: Bool }

// Adds a line to the order for each passage. Each is later than all before it, unless it takes the
// place of one of the undelivered lines that have just been `cancelled`.
pub fn add_lines(
  writer: Writer,
  edit tx: Tx,
  library: Library,
  order: Terms,
  wanted: [Wanted],
  cancelled: [Line],
) -> List<Line> {
  if wanted.is_empty() { return [] }
  var quote = Quote { order, wanted }
  quote.reuse(writer, edit tx)
  quote.renumber(cancelled)
  earlier = library.first_lines(edit tx, writer.lines().read_only(), order.language)
  quote.compare(edit tx, library, earlier)

  added = quote.save(edit tx, writer.lines(), library)
  reuse.copy_translations(writer, edit tx, added)
  added
}

// Does the same for passages whose reused lines were rejected with this comment. It needs only the
// last two steps, since reuse never fills those again, and a reused line has no place to take.
pub fn add_replacements(
  reviewer: Reviewer,
  edit tx: Tx,
  order: Terms,
  wanted: [Wanted],
  comment: Str,
) -> List<Line> {
  // Each is a repeat, unless the line that was copied has since been taken back and cancelled.
  (library, earlier) = Library.for_likely_repeats(
    edit tx,
    reviewer.wordings(),
    reviewer.lines().read_only(),
    order.language,
    Set.of(wanted.map(each => each.source.wording_id)),
  )

  var quote = Quote { order, wanted, reuse_rejection: comment }
  quote.compare(edit tx, library, earlier)
  quote.save(edit tx, reviewer.lines(), library)
}

// ## The steps

// What gives a new line its kind and price.
type Grounds = reused(Choice) | in_place_of(Line) | compared(Comparison)

// Passages on their way to being lines. Each step finds grounds for some that have none yet.
type Quote {
  order: read Terms,
  wanted: [Wanted],
  reuse_rejection: Text? = none,
  grounds: Map<Source, Grounds> = Map(),
}

fn Quote.undecided(self) -> List<Source> {
  @wanted.filter_map(each => if @grounds.has(each.source) { none } else { each.source })
}

fn Quote.reuse(edit self, writer: Writer, edit tx: Tx) {
  for at, choice in reuse.choose(writer, edit tx, @order, @wanted) {
    if choice is some(chosen) { @grounds[@wanted[at].source] = :reused(chosen) }
  }
}

fn Quote.renumber(edit self, cancelled: [Line]) {
  sources = @undecided()
  for at, predecessor in renumbering.predecessors(cancelled, sources) {
    if predecessor is some(gone) { @grounds[sources[at]] = :in_place_of(gone) }
  }
}

// Decides all that are left. The renumbered ones aren't `stored` yet, but earn discounts too.
fn Quote.compare(edit self, edit tx: Tx, library: Library, take stored: List<RankedWording>) {
  var earlier = stored
  for source, grounds in @grounds {
    if grounds is :in_place_of(gone) {
      earlier.push(RankedWording { rank: gone.rank(), wording_id: source.wording_id })
    }
  }

  earlier.sort_by_int(each => each.rank)
  sources = @undecided()
  for at, found in library.compare(edit tx, earlier, sources) {
    @grounds[sources[at]] = :compared(found)
  }
}

fn Quote.save(self, edit tx: Tx, lines: access.Editable<Lines>, library: Library) -> List<Line> {
  _ = tx.insert_all(lines, @wanted.map(each => {
    words = library.wording(each.source.wording_id).words
    priced = @order.new_line(each, words, @grounds[each.source])
    NewLine { ..priced, reuse_rejection: @reuse_rejection }
  }))

  tx.all<Line>(
    "select * from {lines} where order_id = {@order.id} order by id desc limit {@wanted.size}"
  )
}

// ## One line

data NewLine is Row {
  order_id: Int,
  manual_id: Int,
  language: Language,
  source: Source,
  context: Context,
  kind: Match,
  based_on: Int?,
  price: Money,
  status: Status = :ordered,
  reused_from: Int? = none,  // the line whose translation it takes
  saving: Money = 0,
  reuse_rejection: Text? = none,
  inherited_rank: Int? = none,
}

fn Terms.new_line(self, wanted: Wanted, words: WordCount, grounds: Grounds) -> NewLine {
  claim match grounds {
    :reused(choice) => result.kind is :reused
      and result.price == 0
      and result.saving == @rates.price(:repeat, words)
      and result.reused_from == choice.line_id
      and result.status == if choice.skips_review { Status.accepted } else { :delivered }
    :in_place_of(gone) =>
      result.status is :ordered and result.price == @rates.price(gone.kind, words)
    :compared(found) =>
      result.status is :ordered and result.price == @rates.price(found.kind, words)
  }

  // Only a line that's based on a wording is ever priced again.
  claim if grounds is :reused(_) { result.based_on is none }

  match grounds {
    :reused(choice) => NewLine {
      ..@line_of_kind(wanted, words, :reused, based_on: none),
      status: if choice.skips_review { :accepted } else { :delivered },
      reused_from: choice.line_id,
      saving: @rates.price(:repeat, words),
    }
    :in_place_of(gone) => NewLine {
      ..@line_of_kind(wanted, words, gone.kind, gone.based_on),
      inherited_rank: gone.rank(),
    }
    :compared(found) => @line_of_kind(wanted, words, found.kind, found.based_on)
  }
}

fn Terms.line_of_kind(
  self,
  wanted: Wanted,
  words: WordCount,
  kind: Match,
  based_on: Int?,
) -> NewLine {
  NewLine {
    order_id: @id,
    manual_id: @manual_id,
    language: @language,
    source: wanted.source,
    context: wanted.context,
    kind,
    based_on,
    price: @rates.price(kind, words),
  }
}
