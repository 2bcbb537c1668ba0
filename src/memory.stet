// Decides which accepted translation a new line reuses, and whether that needs another review.
import sql { Row }
import ./context { Context }
import ./line { Source }

// A line that's older than contexts has none.
pub data AcceptedLine is Row { id: Int, wording_id: Int, context: Context? }

// Some of a language's accepted lines, and one manual's passages whose reuse has been rejected.
pub data Memory { accepted: List<AcceptedLine>, rejected: Set<Source> }

pub data Wanted { source: Source, context: Context }
pub data Choice { line_id: Int, skips_review: Bool }

// Has none for each passage that's left to the agency.
pub fn Memory.choose(self, wanted: [Wanted]) -> List<Choice?> {
  claim result.size == wanted.size
  claim every at in 0..wanted.size {
    (result[at] is not none)
      == (not @rejected.has(wanted[at].source)
        and any each in @accepted { each.wording_id == wanted[at].source.wording_id })
  }

  // No passage gets the translation of other words, or ships unread with one from another place.
  claim every at in 0..wanted.size {
    if result[at] is some(choice) {
      any each in @accepted {
        each.id == choice.line_id
          and each.wording_id == wanted[at].source.wording_id
          and if choice.skips_review { each.context == wanted[at].context }
      }
    }
  }

  // It's the latest in the same context, or else the latest of all.
  claim every at in 0..wanted.size {
    every each in @accepted {
      if result[at] is some(choice) and each.wording_id == wanted[at].source.wording_id {
        if each.context == wanted[at].context {
          choice.skips_review and each.id <= choice.line_id
        } else {
          choice.skips_review or each.id <= choice.line_id
        }
      }
    }
  }

  latest = latest_lines(@accepted)
  wanted.map(each => if @rejected.has(each.source) { none } else { each.choose_from(latest) })
}

fn Wanted.choose_from(self, latest: Map<Search, Int>) -> Choice? {
  wording_id = @source.wording_id
  if latest.get(Search { wording_id, only_in: @context }) is some(line_id) {
    return Choice { line_id, skips_review: true }
  }

  Choice { line_id: try latest.get(Search { wording_id, only_in: none }), skips_review: false }
}

data Search { wording_id: Int, only_in: Context? }

spec fn Search.finds(self, each: AcceptedLine) -> Bool {
  each.wording_id == @wording_id and (@only_in is none or each.context == @only_in)
}

// The id of the latest line that each search finds.
fn latest_lines(accepted: [AcceptedLine]) -> Map<Search, Int> {
  claim every search, id in result {
    any each in accepted { each.id == id and search.finds(each) }
  }

  claim every search: Search {
    every each in accepted {
      if search.finds(each) { result.get(search) is some(id) and each.id <= id }
    }
  }

  var latest = Map<Search, Int>()
  for each in accepted {
    keep_latest(edit latest, Search { wording_id: each.wording_id, only_in: none }, each.id)
    keep_latest(edit latest, Search { wording_id: each.wording_id, only_in: each.context }, each.id)
  }

  latest
}

fn keep_latest(edit latest: Map<Search, Int>, search: Search, line_id: Int) {
  if latest.get(search) is some(other) and other > line_id { return }
  latest[search] = line_id
}
