// Finds the earlier work that can make a passage cheaper.
import sql { Row }
import server/db { Tx }
import ./access { Lines, Wordings }
import ./language { Language }
import ./line { Source }
import ./matching { Comparison, Entry }
import ./pacer { Pacer }
import ./rates { WordCount }
import ./similarity

pub data StoredWording is Row { id: Int, text: Text, words: WordCount }

// Some wordings that need a price, and every other that's similar to one of them. That's the same
// in all languages, so an edit searches the stored wordings once, however many orders it changes.
pub type Library { wordings: Map<Int, StoredWording> }

const search_batch = 2_000

fn Library.of_only(edit tx: Tx, wordings: sql.Rows<Wordings>, wording_ids: [Int]) -> Library {
  wanted =
    tx.all<StoredWording>("select id, text, words from {wordings} where id = any({wording_ids})")
  Library { wordings: Map.of(wanted, each => (each.id, each)) }
}

pub fn Library.around(edit tx: Tx, wordings: sql.Rows<Wordings>, wording_ids: [Int]) -> Library {
  var library = Library.of_only(edit tx, wordings, wording_ids)
  if library.wordings.is_empty() { return library }

  var index = similarity.Index(), after = 0, pace = Pacer()
  for _, each in library.wordings {
    pace.pause_if_due(edit tx)
    index.add(each.id, each.text)
  }

  loop {
    batch = tx.all<StoredWording>("""
      select id, text, words from {wordings}
      where id > {after} order by id limit {search_batch}
      """)
    after = batch.last()?.id else return library
    for each in batch {
      pace.pause_if_due(edit tx)
      if not library.wordings.has(each.id) and index.find_similar(each.text) is not none {
        library.wordings[each.id] = each
      }
    }
  }
}

pub fn Library.wording(self, id: Int) -> read StoredWording {
  @wordings.get(id) else panic("the library was made around each wording that's priced")
}

fn Library.entry(self, wording_id: Int, needs_price: Bool) -> Entry {
  Entry { wording_id, text: @wording(wording_id).text, needs_price }
}

// A line's wording, and how early that line is.
pub data RankedWording is Row { rank: Int, wording_id: Int }

// The earliest line for each of the library's wordings, earliest first.
pub fn Library.first_lines(
  self,
  edit tx: Tx,
  lines: sql.Rows<Lines>,
  language: Language,
) -> List<RankedWording> {
  first_lines_of(edit tx, lines, language, @wordings.keys())
}

// Nobody is paid for a cancelled or a reused line, so those earn no discount.
fn first_lines_of(
  edit tx: Tx,
  lines: sql.Rows<Lines>,
  language: Language,
  wording_ids: [Int],
) -> List<RankedWording> {
  tx.all<RankedWording>("""
    select min({line.rank}) as rank, wording_id from {lines}
    where language = {language} and status <> 'cancelled' and kind <> 'reused'
      and wording_id = any({wording_ids})
    group by wording_id order by 1
    """)
}

// Returns a library that can price these wordings, and its first lines. `around` reads every stored
// wording, and a repeat needs no similar one, so this skips that search if they're all repeats.
pub fn Library.for_likely_repeats(
  edit tx: Tx,
  wordings: sql.Rows<Wordings>,
  lines: sql.Rows<Lines>,
  language: Language,
  wording_ids: Set<Int>,
) -> (Library, List<RankedWording>) {
  ids = wording_ids.keys()
  repeated = first_lines_of(edit tx, lines, language, ids)
  if repeated.size == ids.size { return (Library.of_only(edit tx, wordings, ids), repeated) }

  library = Library.around(edit tx, wordings, ids)
  earlier = library.first_lines(edit tx, lines, language)
  (library, earlier)
}

// Compares each source with the earlier lines, and with the sources before it.
pub fn Library.compare(
  self,
  edit tx: Tx,
  earlier: [RankedWording],
  sources: [Source],
) -> List<Comparison> {
  entries = earlier.map(first => @entry(first.wording_id, false))
    + sources.map(source => @entry(source.wording_id, true))
  var pace = Pacer()
  comparisons = matching.compare_in_order(entries, () => pace.pause_if_due(edit tx))
  comparisons[earlier.size..].map(found => found else panic("each source needs a price"))
}
