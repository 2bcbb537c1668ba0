// The text of a passage.
import unicode
import ./rates { WordCount }

const max_chars = 5_000

// Composed (NFC) and trimmed, so that texts which differ only in those ways are identical.
pub type Wording { pub readonly content: Text }

pub Wording is Shown {
  fn text(self) -> Text { @content }
}

pub Wording is FromText {
  misfit = "must have 1 to 5000 characters, and not be blank"

  fn read(text: Str) -> Wording? {
    content = unicode.nfc(unicode.trim(text))
    if 1 <= content.char_count() <= max_chars { Wording { content } } else { none }
  }
}

pub fn Wording.word_count(self) -> WordCount { unicode.words(@content).size }

expect Wording.read(" Cafe\u{301} oil\n") == Wording { content: "Café oil" }
expect Wording.read(each("", " \u{a0}\n")) is none
expect Wording.read("é".repeat(5_000)) is not none and Wording.read("e".repeat(5_001)) is none
expect Wording { content: "Tighten  to\n40 Nm." }.word_count() == 4
