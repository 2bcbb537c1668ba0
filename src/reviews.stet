// Local reviewers accept or reject what agencies deliver, and what's reused in a new context. They
// can take an acceptance back.
import error
import json { Json }
import sql { Row }
import server/db { Page, Tx }
import server/http
import server/owned
import server/row
import server/verbs { Verbs }
import ./access { Reviewer, Viewer }
import ./change_orders
import ./language { Language }
import ./line { Line }
import ./route_limits
import ./take_back { Twin }
import ./turns

pub fn add_routes(edit router: http.Router<access.Credential>) {
  router.query("GET /translations/pending", list_pending)
  turns.change(edit router, "POST /translations/:id/review", review)

  // A translation may have been reused in any number of manuals.
  router.with(route_limits.long_work, group => {
    turns.change(edit group, "POST /translations/:id/take-back", take_back_acceptance)
  })
}

data Pending is Json, Row {
  id: Int,
  line_id: Int,
  manual_id: Int,
  language: Language,
  key: Text,
  source: Text,  // the wording that was ordered, even if the manual's has changed since
  translation: Text,
  reused: Bool,
}

fn list_pending(viewer: Viewer, edit tx: Tx, paging: owned.Wanted<500>) -> Page<Pending> {
  pending: sql.Rows<Pending> = """
    select translation.id, line_id, manual_id, language, key,
      wording.text as source, translation.text as translation, kind = 'reused' as reused
    from {viewer.translations()}
    join {viewer.lines_to_review()} on line.id = line_id
    join {viewer.wordings()} on wording.id = wording_id
    where verdict is null and not is_withdrawn
    """
  tx.page<Pending>(pending, "id", paging.page())
}

type Verdict = accepted | rejected
Verdict is Row

type Comment = Text where it.char_count() <= 2_000
data Review is Json { verdict: Verdict, comment: Comment = "" }

// An agency delivered it, or else it's a reused line's copy.
data Translation is Row { id: Int, line_id: Int, verdict: Verdict?, is_withdrawn: Bool }

// A review names a translation and not its line, so it can't land on a later one that the reviewer
// hasn't read.
fn review(reviewer: Reviewer, edit tx: Tx, id: Int, new: Review) {
  translation = error.found(tx.find<Translation>(reviewer.translations(), id))
  if translation.verdict is not none {
    fail error.conflict("That translation has been reviewed.", code: "already_reviewed")
  }

  if translation.is_withdrawn {
    fail error.conflict("An edit has cancelled that translation's line.", code: "cancelled")
  }

  match new.verdict {
    :accepted => {
      save_verdict(reviewer, edit tx, "id = {id}", new)
      tx.must_change(
        "update {reviewer.lines()} set status = 'accepted' where id = {translation.line_id}"
      )
    }
    :rejected => {
      its_line = row.required(tx.find<Line>(reviewer.lines(), translation.line_id))
      reject(
        reviewer,
        edit tx,
        [TranslatedLine { translation_id: id, line: its_line }],
        new.comment,
      )
    }
  }
}

data TakeBack is Json { comment: Comment = "" }

fn take_back_acceptance(reviewer: Reviewer, edit tx: Tx, id: Int, new: TakeBack) {
  translation = error.found(tx.find<Translation>(reviewer.translations(), id))
  its_line = row.required(tx.find<Line>(reviewer.lines(), translation.line_id))
  if take_back.refusal(translation.verdict == :accepted, its_line) is some(refusal) {
    fail match refusal {
      :not_accepted => error.conflict("That translation isn't accepted.", code: "not_accepted")
      :already_billed => error.conflict("That translation has been billed.", code: "already_billed")
    }
  }

  copies = take_back.unsupported(twins_of(reviewer, edit tx, translation))
  rejected = [TranslatedLine { translation_id: id, line: its_line }]
    + copies.map(each => TranslatedLine { translation_id: each.translation_id, line: each.line })
  reject(reviewer, edit tx, rejected, new.comment)
}

// The `limit` has Postgres look each translation up by its line, whatever its statistics say.
fn twins_of(reviewer: Reviewer, edit tx: Tx, accepted: Translation) -> List<Twin> {
  tx.all<Twin>("""
    select line.*, latest.id as translation_id, latest.reviewer_id is not null as has_reviewer
    from {reviewer.lines()}, lateral (
      select * from {reviewer.translations()} where line_id = line.id order by id desc limit 1
    ) latest
    where (language, wording_id)
        = (select language, wording_id from {reviewer.lines()} where id = {accepted.line_id})
      and status <> 'cancelled' and line.id <> {accepted.line_id}
      and latest.text = (select text from {reviewer.translations()} where id = {accepted.id})
    order by line.id
    """)
}

data TranslatedLine { translation_id: Int, line: Line }

// An agency corrects its own line, and a reused line is replaced.
fn reject(reviewer: Reviewer, edit tx: Tx, rejected: [TranslatedLine], comment: Comment) {
  if comment.is_blank() {
    fail error.bad_request("A rejection needs a comment, for the agency.", code: "comment_needed")
  }

  ids = rejected.map(each => each.translation_id)
  save_verdict(reviewer, edit tx, "id = any({ids})", Review { verdict: :rejected, comment })
  var reused_by_order = Map<Int, List<Line>>()
  for each in rejected {
    if each.line.kind is :reused {
      reused_by_order.get_or_insert(each.line.order_id, []).push(each.line)
    } else {
      tx.must_change("update {reviewer.lines()} set status = 'rejected' where id = {each.line.id}")
    }
  }

  for order_id, lines in reused_by_order {
    change_orders.follow_rejection(reviewer, edit tx, order_id, lines, comment)
  }
}

// This takes a condition, since a list of one id would make each acceptance slower.
fn save_verdict(reviewer: Reviewer, edit tx: Tx, which: sql.Fragment<Translation>, new: Review) {
  tx.must_change("""
    update {reviewer.translations()}
    set verdict = {new.verdict}, comment = {new.comment}, reviewer_id = {reviewer.id},
      reviewed_at = now()
    where {which}
    """)
}
