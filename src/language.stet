// A language that manuals are translated into.

// A tag such as "de" or "pt-br". It's kept in lower case, since "pt-BR" and "pt-br" would otherwise
// each pay the full rate for the same text.
pub type Language { tag: Text }

pub Language is Shown {
  fn text(self) -> Text { @tag }
}

pub Language is FromText {
  misfit = "must be a language tag, such as de or pt-BR"

  fn read(text: Str) -> Language? {
    tag = text.lower_ascii()
    if is_tag(tag) { Language { tag } } else { none }
  }
}

fn is_tag(tag: Str) -> Bool {
  (primary, rest) = tag.cut('-')
  if tag.size > 35 or not (2 <= primary.size <= 3) { return false }
  if not primary.bytes.all(c => c.is_letter()) { return false }
  subtags = rest else return true
  subtags.split('-').all(subtag => {
    1 <= subtag.size <= 8 and subtag.bytes.all(c => c.is_letter() or c.is_digit())
  })
}

expect Language.read("pt-BR") == Language { tag: "pt-br" }
expect Language.read("es-419") is not none
expect Language.read(each("", "d", "german", "de-", "pt_BR", "de ", "dé")) is none
