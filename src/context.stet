// The same words can need another translation in another place, so each line records its place.
import ./line { Source }

// The id of the wording that's just before a passage, or else `first_in_manual`.
pub type Context = Int

// Wordings' ids begin at 1.
pub const first_in_manual: Context = 0

// `passages` are in order, and the first is taken for the manual's first.
pub fn contexts_in(passages: [Source]) -> Map<Source, Context> {
  claim if passages.all_distinct(passage => passage.key) {
    every at in 0..passages.size {
      result.get(passages[at])
        == if at == 0 { first_in_manual } else { passages[at - 1].wording_id }
    }
  }

  var contexts = Map<Source, Context>(), before = first_in_manual
  for passage in passages {
    contexts[passage] = before
    before = passage.wording_id
  }

  contexts
}

// A passage that needs a new line.
pub data Wanted { source: Source, context: Context }

pub fn with_contexts(sources: [Source], contexts: Map<Source, Context>) -> List<Wanted> {
  sources.map(source => Wanted { source, context: contexts[source] })
}
