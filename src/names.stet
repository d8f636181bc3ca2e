// The names of guests, groups, rooms and floors, in any script.
import unicode

// The columns that a text takes in a terminal. This adds up single characters, as the reader of a
// row does, where `unicode.display_width` would join some of them.
pub fn width(text: Str) -> Size { text.char_list().sum(c => unicode.char_width(c)) }

// Names that differ only in case, spacing or invisible marks have the same key.
pub fn key(name: Str) -> Text { unicode.name_key(unicode.words(visible(name)).join(" ")) }

// Any kind of space ends a word, and an invisible mark is no part of one.
pub fn words(text: Str) -> List<Text> { unicode.words(visible(text)).map(word => copy word) }

pub fn visible(text: Str) -> Text {
  var kept = ""
  for c in text.chars {
    if not unicode.is_default_ignorable(c) { kept.push_char(c) }
  }

  kept
}

// Arabic text often has these three direction marks, which do a terminal no harm.
pub fn is_printable(c: Char) -> Bool {
  not c.is_unsafe_to_print() or c is '\u{200e}' | '\u{200f}' | '\u{61c}'
}

pub fn can_be_drawn(name: Str) -> Bool {
  name.char_list().all(c => is_printable(c) and c is not '[' | ']' | '{' | '}' | '|' | '=' | '#')
}
