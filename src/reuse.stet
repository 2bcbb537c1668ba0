// Fills an order's new lines with translations that have been accepted already.
import sql
import server/db { Tx }
import ./access { Writer }
import ./line { Line, Source }
import ./memory { AcceptedLine, Choice, Memory, Rejection, Wanted }
import ./pricing { Terms }

const text_hash: Sql = "sha256(convert_to(translation.text, 'UTF8'))"

// Has none for each passage that's left to the agency.
pub fn choose(writer: Writer, edit tx: Tx, order: Terms, wanted: [Wanted]) -> List<Choice?> {
  if not order.reuse { return List.filled(wanted.size, none) }
  wording_ids = wanted.map(each => each.source.wording_id)
  accepted = tx.all<AcceptedLine>("""
    select latest.*,
      (select {text_hash} from {writer.accepted_translations()} where line_id = latest.id) as text_hash
    from (
      select max(id) as id, wording_id, context from {writer.lines()}
      where language = {order.language} and status = 'accepted' and wording_id = any({wording_ids})
      group by wording_id, context) latest
    """)

  // The `limit` has Postgres look each line up by its id, whatever its statistics say.
  rejections = tx.all<Rejection>("""
    select distinct wording_id, context, {text_hash} as text_hash
    from {writer.rejected_translations()},
      lateral (select * from {writer.lines()} where id = translation.line_id limit 1) its_line
    where language = {order.language} and wording_id = any({wording_ids})
    """)

  // These are the rejected lines and their replacements. They count even once they're cancelled, or
  // their order is closed.
  rejected = tx.all<Source>("""
    select key, wording_id from {writer.lines()}
    where manual_id = {order.manual_id} and language = {order.language}
      and reuse_rejection is not null
    """)
  Memory { accepted, rejections: Set.of(rejections), rejected: Set.of(rejected) }.choose(wanted)
}

// Gives each reused line a translation of its own, so that it's reviewed and shipped like any
// other. The texts can come to 800 MB, so they don't leave the database.
pub fn copy_translations(writer: Writer, edit tx: Tx, added: [Line]) {
  ids = reused_ids(added)
  if ids.is_empty() { return }

  // With a join, this can take minutes if Postgres's statistics say that little has been accepted.
  tx.execute("""
    insert into {writer.copied_translations()} (line_id, text, verdict)
    select id,
      (select text from {writer.accepted_translations()} where line_id = line.reused_from),
      nullif(status, 'delivered')
    from {writer.lines()} where id = any({ids}) order by id
    """)
}

// Takes the reused ones out of the reviewers' queue.
pub fn withdraw_translations(writer: Writer, edit tx: Tx, cancelled: [Line]) {
  ids = reused_ids(cancelled)
  if ids.is_empty() { return }
  tx.execute(
    "update {writer.copied_translations()} set is_withdrawn = true where line_id = any({ids})"
  )
}

fn reused_ids(lines: [Line]) -> List<Int> {
  lines.filter(each => each.kind is :reused).map(each => each.id)
}
