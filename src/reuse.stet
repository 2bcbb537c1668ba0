// Fills an order's new lines with translations that have been accepted already.
import sql { Row }
import server/db { Tx }
import ./access { Writer }
import ./context { Wanted }
import ./language { Language }
import ./line { Line, Source }
import ./memory { AcceptedLine, Choice, Memory, RejectedText }
import ./pricing { Terms }

const text_hash: Sql = "sha256(convert_to(translation.text, 'UTF8'))"

// Has none for each passage that's left to the agency.
pub fn choose(writer: Writer, edit tx: Tx, order: Terms, wanted: [Wanted]) -> List<Choice?> {
  if not order.reuse { return List.filled(wanted.size, none) }
  wording_ids = wanted.map(each => each.source.wording_id)
  accepted = tx.all<AcceptedLine>("""
    select latest.*,
      (select {text_hash} from {writer.accepted_translations()} where line_id = latest.id) as text_hash
    from (
      select max(id) as id, wording_id, context from {writer.lines()}
      where language = {order.language} and status = 'accepted' and wording_id = any({wording_ids})
      group by wording_id, context) latest
    """)

  rejections = rejections_of(writer, order.language, wording_ids)
  texts = tx.all<RejectedText>(
    "select distinct wording_id, context, text_hash from {rejections} rejection"
  )
  passages = tx.all<Source>(
    "select key, wording_id from {rejections} rejection where manual_id = {order.manual_id}"
  )
  known = Memory { accepted, rejected_texts: Set.of(texts), barred_passages: Set.of(passages) }
  known.choose(wanted)
}

// A text that a reviewer rejected or took back, and the passage that it was for.
data Rejection is Row { manual_id: Int, key: Text, text: RejectedText }

// A rejection counts even once its line has been corrected or cancelled, or its order closed. The
// `limit` has Postgres look each line up by its id, whatever its statistics say.
fn rejections_of(writer: Writer, language: Language, wording_ids: [Int]) -> sql.Rows<Rejection> {
  """
    select manual_id, key, wording_id, context, {text_hash} as text_hash
    from {writer.rejected_translations()},
      lateral (select * from {writer.lines()} where id = translation.line_id limit 1) its_line
    where language = {language} and wording_id = any({wording_ids})
    """
}

// Gives each reused line a translation of its own, so that it's reviewed and shipped like any
// other. The texts can come to 800 MB, so they don't leave the database.
pub fn copy_translations(writer: Writer, edit tx: Tx, added: [Line]) {
  ids = reused_ids(added)
  if ids.is_empty() { return }

  // With a join, this can take minutes if Postgres's statistics say that little has been accepted.
  tx.execute("""
    insert into {writer.copied_translations()} (line_id, text, verdict)
    select id,
      (select text from {writer.accepted_translations()} where line_id = line.reused_from),
      nullif(status, 'delivered')
    from {writer.lines()} where id = any({ids}) order by id
    """)
}

// Takes the reused ones out of the reviewers' queue.
pub fn withdraw_translations(writer: Writer, edit tx: Tx, cancelled: [Line]) {
  ids = reused_ids(cancelled)
  if ids.is_empty() { return }
  tx.execute(
    "update {writer.copied_translations()} set is_withdrawn = true where line_id = any({ids})"
  )
}

fn reused_ids(lines: [Line]) -> List<Int> {
  lines.filter(each => each.kind is :reused).map(each => each.id)
}
