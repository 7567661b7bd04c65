// Reads a cell as a person sees it, so that spacing and invisible characters count for nothing.
import unicode

// Drops what can't be seen, and leaves one plain space between words.
pub fn as_it_looks(spelling: Str) -> Text {
  visible = unicode.split_where(spelling, unicode.is_default_ignorable).join("")
  unicode.words(visible).join(" ")
}

// A heading or a result as it looks, in lower case.
pub fn word_in(cell: Str) -> Text {
  // Few cells need as_it_looks, which is slow.
  if not has_odd_character(cell) { return cell.lower_ascii() }

  // An odd character outside a cell's quotes has kept them from being taken off.
  visible = as_it_looks(cell)
  (visible.strip_prefix(`"`)?.strip_suffix(`"`) else visible).trim().lower_ascii()
}

// Whether it has an invisible character, or a space that splitting a line doesn't trim.
fn has_odd_character(cell: Str) -> Bool {
  for mark in cell.chars {
    if mark is ' '..='~' | '\t' { continue }
    if mark.is_space() or unicode.is_default_ignorable(mark) { return true }
  }

  false
}
