// Shows whether a manual can ship in each language, and hands out the translation once it can.
import error
import json { Json }
import sql { Row }
import server/db { Tx }
import server/http
import server/verbs { Verbs }
import ./access { Viewer }
import ./language { Language }
import ./line { Line, Source }
import ./manuals { Manual }
import ./readiness { AcceptedText, Blocker, Reason, TranslatedPassage }

pub fn add_routes(edit router: http.Router<access.Credential>) {
  router.query("GET /manuals/:id/readiness", show_languages)
  router.query("GET /manuals/:id/readiness/:language", show_blockers)
  router.query("GET /manuals/:id/translations/:language", show_translation)
}

data Original { id: Int, revision: Int, passages: List<Source> }

fn find_original(viewer: Viewer, edit tx: Tx, id: Int) -> Original {
  manual = error.found(tx.find<Manual>(viewer.manuals(), id))
  passages = manuals.current_sources(edit tx, viewer.passages(), id)
  Original { id, revision: manual.revision, passages }
}

fn Original.blockers(self, viewer: Viewer, edit tx: Tx, language: Language) -> List<Blocker> {
  lines = tx.all<Line>("select * from {viewer.live_lines_of(@id)} where language = {language}")
  readiness.blockers(@passages, lines)
}

data Progress is Json { language: Language, is_ready: Bool, blocked: Int }
data Overview is Json { revision: Int, passages: Int, languages: List<Progress> }

fn show_languages(viewer: Viewer, edit tx: Tx, id: Int) -> Overview {
  original = find_original(viewer, edit tx, id)
  var languages = List<Progress>()
  for language in tx.all<Language>(
    "select * from {viewer.languages_of(id)} ordered order by language"
  ) {
    blocked = original.blockers(viewer, edit tx, language).size
    languages.push(Progress { language, is_ready: blocked == 0, blocked })
  }

  Overview { revision: original.revision, passages: original.passages.size, languages }
}

data BlockedPassage is Json { key: Text, reason: Reason }
data Report is Json { revision: Int, is_ready: Bool, blockers: List<BlockedPassage> }

fn show_blockers(viewer: Viewer, edit tx: Tx, id: Int, language: Language) -> Report {
  original = find_original(viewer, edit tx, id)
  blockers = original.blockers(viewer, edit tx, language)
  Report {
    revision: original.revision,
    is_ready: blockers.is_empty(),
    blockers: blockers.map(each => BlockedPassage { key: each.source.key, reason: each.reason }),
  }
}

data Accepted is Row { source: Source, translation: AcceptedText }
data Translation is Json { revision: Int, passages: List<TranslatedPassage> }

fn show_translation(viewer: Viewer, edit tx: Tx, id: Int, language: Language) -> Translation {
  original = find_original(viewer, edit tx, id)
  if not original.blockers(viewer, edit tx, language).is_empty() {
    fail error.conflict("The manual isn't ready in that language.", code: "not_ready")
  }

  passages = readiness.translate(
    original.passages,
    original.accepted_texts(viewer, edit tx, language),
  ) else panic("a constraint gives each accepted line an accepted translation")
  Translation { revision: original.revision, passages }
}

fn Original.accepted_texts(
  self,
  viewer: Viewer,
  edit tx: Tx,
  language: Language,
) -> Map<Source, AcceptedText> {
  accepted = tx.all<Accepted>("""
    select line.key, line.wording_id, translation.id as translation_id, translation.text
    from {viewer.passages()}
    join {viewer.live_lines_of(@id)} on line.manual_id = passage.manual_id
      and line.key = passage.key and line.wording_id = passage.wording_id
    join {viewer.translations()} on line_id = line.id and verdict = 'accepted'
    where language = {language}
    """)
  Map.of(accepted, each => (each.source, each.translation))
}
