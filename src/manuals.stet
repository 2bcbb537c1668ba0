// Manuals, and the passages that writers keep editing.
import error
import json { Json }
import sha256
import sql { Row }
import server/db { Page, Tx }
import server/http { Created }
import server/owned
import server/row
import server/row_ids { Id }
import server/verbs { Verbs }
import ./access { Manuals, Viewer, Writer }
import ./change_orders { Issued }
import ./context { Wanted, contexts_in, with_contexts }
import ./line { Source }
import ./wording { Wording }
import ./turns
import ./arrivals

pub fn add_routes(edit router: http.Router<access.Credential>) {
  router.query("GET /manuals", list_manuals)
  router.query("GET /manuals/:id", show_manual)
  turns.change(edit router, "POST /manuals", add_manual)
  turns.change(edit router, "PUT /manuals/:id/passages", revise, effect: arrivals.edits_manual)
}

pub data Manual is Json, Row { id: Id<Manuals>, title: Text, revision: Int }

fn list_manuals(viewer: Viewer, edit tx: Tx, paging: owned.Wanted<100>) -> Page<Manual> {
  tx.page<Manual>(viewer.manuals(), "id", paging.page())
}

data Passage is Json, Row { key: Text, text: Text }
data WholeManual is Json { id: Id<Manuals>, title: Text, revision: Int, passages: List<Passage> }

fn show_manual(viewer: Viewer, edit tx: Tx, id: Int) -> WholeManual {
  manual = error.found(tx.find<Manual>(viewer.manuals(), id))
  passages = tx.all<Passage>("""
    select key, text from {viewer.passages()} join {viewer.wordings()} on wording.id = wording_id
    where manual_id = {id} order by position
    """)
  WholeManual { id: manual.id, title: manual.title, revision: manual.revision, passages }
}

type Title = Text where 1 <= it.char_count() <= 200
type PassageKey = Text where 1 <= it.char_count() <= 100

data Draft is Json { key: PassageKey, text: Wording }
type Drafts = List<Draft> where 1 <= it.size <= 10_000

data NewManual is Json { title: Title, passages: Drafts }

fn add_manual(writer: Writer, edit tx: Tx, new: NewManual) -> Created<Manual> {
  sources = sources_of(writer, edit tx, new.passages)
  manual = row.required(
    tx.execute_one<Manual>(
      "insert into {writer.manuals()} (title, revision) values ({new.title}, 1) returning *"
    )
  )
  save_passages(writer, edit tx, manual.id.value, sources)
  Created(manual)
}

data Revision is Json { based_on: Int, passages: Drafts }
data Revised is Json { revision: Int, change_orders: List<Issued> = [] }

// The body replaces all of the passages, so one that's based on an old revision is refused. It
// would undo another writer's edits, and cancel the translations of them.
fn revise(writer: Writer, edit tx: Tx, id: Int, new: Revision) -> Revised {
  manual = error.found(tx.find<Manual>(writer.manuals(), id))
  if new.based_on != manual.revision {
    fail error.conflict("That isn't the manual's latest revision.", code: "stale_revision")
  }

  before = current_sources(edit tx, writer.passages().read_only(), id)
  after = sources_of(writer, edit tx, new.passages)
  if after == before { return Revised { revision: manual.revision } }

  revision = manual.revision + 1
  tx.must_change("update {writer.manuals()} set revision = {revision} where id = {id}")
  save_passages(writer, edit tx, id, after)
  issued = change_orders.follow_edit(writer, edit tx, id, before, after)
  Revised { revision, change_orders: issued }
}

pub fn current_sources(
  edit tx: Tx,
  passages: sql.Rows<access.Passages>,
  manual_id: Int,
) -> List<Source> {
  tx.all<Source>(
    "select key, wording_id from {passages} where manual_id = {manual_id} order by position"
  )
}

// Returns those of the sources that the manual still has, in its order, with their contexts.
pub fn find_current(
  edit tx: Tx,
  passages: sql.Rows<access.Passages>,
  manual_id: Int,
  sources: Set<Source>,
) -> List<Wanted> {
  // They're usually a few among thousands, so this reads just them and the passage before each.
  own = passages.where("manual_id = {manual_id}")
  keys = sources.map(source => source.key)
  positions = tx.all<Int>("select position from {own} where key = any({keys}::text[])")
  with_previous = positions + positions.map(position => position - 1)
  excerpt = tx.all<Source>(
    "select key, wording_id from {own} where position = any({with_previous}) order by position"
  )

  // A passage that follows a gap in the excerpt gets a wrong context, but none of the sources does.
  with_contexts(excerpt.filter(source => sources.has(source)), contexts_in(excerpt))
}

data NewWording is Row { hash: List<u8>, text: Text, words: Int }
data KnownWording is Row { hash: List<u8>, id: Int }

// Stores each wording that's new.
fn sources_of(writer: Writer, edit tx: Tx, drafts: [Draft]) -> List<Source> {
  if Set.of(drafts.map(draft => draft.key)).size != drafts.size {
    fail error.bad_request("Each passage needs a key of its own.", code: "duplicate_key")
  }

  wordings = drafts.map(draft => NewWording {
    hash: copy sha256.sha256(draft.text.content)[..],
    text: draft.text.content,
    words: draft.text.word_count(),
  })

  _ = tx.insert_all(writer.wordings(), wordings, on_conflict: "(hash) do nothing")

  hashes = wordings.map(each => each.hash)
  known = tx.all<KnownWording>(
    "select hash, id from {writer.wordings()} where hash = any({hashes}::bytea[])"
  )
  ids = Map.of(known, each => (each.hash, each.id))
  List.filled_by(drafts.size, at => Source {
    key: drafts[at].key,
    wording_id: ids.get(hashes[at]) else panic("each wording has just been stored"),
  })
}

data PassageRow is Row { manual_id: Int, position: Int, source: Source }

fn save_passages(writer: Writer, edit tx: Tx, manual_id: Int, sources: [Source]) {
  tx.execute("delete from {writer.passages()} where manual_id = {manual_id}")
  rows =
    List.filled_by(sources.size, at => PassageRow { manual_id, position: at, source: sources[at] })
  _ = tx.insert_all(writer.passages(), rows)
}
