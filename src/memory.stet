// Decides which accepted translation a new line reuses, and whether that needs another review.
import sql { Row }
import ./context { Context, Wanted }
import ./line { Source }

// A line that's older than contexts has none. `text_hash` stands for its translation.
pub data AcceptedLine is Row { id: Int, wording_id: Int, context: Context?, text_hash: List<u8> }

// A translation that was rejected or taken back, and where.
pub data RejectedText is Row { wording_id: Int, context: Context?, text_hash: List<u8> }

// What one language's reviewers have said of some wordings.
pub data Memory {
  accepted: List<AcceptedLine>,

  // From any manual. A copy of one of these has to be reviewed.
  rejected_texts: Set<RejectedText>,

  // One manual's passages that have had any translation rejected. Reuse never fills these.
  barred_passages: Set<Source>,
}

pub data Choice { line_id: Int, skips_review: Bool }

// Has none for each passage that's left to the agency.
pub fn Memory.choose(self, wanted: [Wanted]) -> List<Choice?> {
  claim result.size == wanted.size
  claim every at in 0..wanted.size {
    (result[at] is not none)
      == (not @barred_passages.has(wanted[at].source)
        and any each in @accepted { each.wording_id == wanted[at].source.wording_id })
  }

  // No passage gets the translation of other words, or ships unread with one from another place.
  claim every at in 0..wanted.size {
    if result[at] is some(choice) {
      any each in @accepted {
        each.id == choice.line_id
          and each.wording_id == wanted[at].source.wording_id
          and if choice.skips_review { each.context == wanted[at].context }
      }
    }
  }

  // It's the latest in the same context, or else the latest of all.
  claim every at in 0..wanted.size {
    every each in @accepted {
      if result[at] is some(choice) and each.wording_id == wanted[at].source.wording_id {
        if each.context == wanted[at].context {
          @is_in_context(choice, wanted[at]) and each.id <= choice.line_id
        } else {
          @is_in_context(choice, wanted[at]) or each.id <= choice.line_id
        }
      }
    }
  }

  // No acceptance, earlier or later, lets a text skip review where it was rejected. Any other does
  // skip it in the context where it was accepted.
  claim every at in 0..wanted.size {
    if result[at] is some(choice) {
      choice.skips_review == (@is_in_context(choice, wanted[at]) and not @was_rejected(choice))
    }
  }

  latest = latest_lines(@accepted)
  doubted =
    Set.of(@accepted.filter(each => @rejected_texts.has(each.as_rejected())).map(each => each.id))
  wanted.map(each => if @barred_passages.has(each.source) {
    none
  } else {
    choose_for(each, latest, doubted)
  })
}

spec fn Memory.is_in_context(self, choice: Choice, wanted: Wanted) -> Bool {
  any each in @accepted {
    each.id == choice.line_id
      and each.wording_id == wanted.source.wording_id
      and each.context == wanted.context
  }
}

spec fn Memory.was_rejected(self, choice: Choice) -> Bool {
  any each in @accepted {
    each.id == choice.line_id and any text in @rejected_texts {
      text.wording_id == each.wording_id
        and text.context == each.context
        and text.text_hash == each.text_hash
    }
  }
}

// What `rejected_texts` has if a reviewer has contradicted this acceptance.
fn AcceptedLine.as_rejected(self) -> RejectedText {
  RejectedText { wording_id: @wording_id, context: @context, text_hash: @text_hash }
}

fn choose_for(wanted: Wanted, latest: Map<Search, Int>, doubted: Set<Int>) -> Choice? {
  wording_id = wanted.source.wording_id
  if latest.get(Search { wording_id, only_in: wanted.context }) is some(line_id) {
    return Choice { line_id, skips_review: not doubted.has(line_id) }
  }

  Choice { line_id: try latest.get(Search { wording_id, only_in: none }), skips_review: false }
}

data Search { wording_id: Int, only_in: Context? }

spec fn Search.finds(self, each: AcceptedLine) -> Bool {
  each.wording_id == @wording_id and (@only_in is none or each.context == @only_in)
}

// The id of the latest line that each search finds.
fn latest_lines(accepted: [AcceptedLine]) -> Map<Search, Int> {
  claim every search, id in result {
    any each in accepted { each.id == id and search.finds(each) }
  }

  claim every search: Search {
    every each in accepted {
      if search.finds(each) { result.get(search) is some(id) and each.id <= id }
    }
  }

  var latest = Map<Search, Int>()
  for each in accepted {
    keep_latest(edit latest, Search { wording_id: each.wording_id, only_in: none }, each.id)
    keep_latest(edit latest, Search { wording_id: each.wording_id, only_in: each.context }, each.id)
  }

  latest
}

fn keep_latest(edit latest: Map<Search, Int>, search: Search, line_id: Int) {
  if latest.get(search) is some(other) and other > line_id { return }
  latest[search] = line_id
}
