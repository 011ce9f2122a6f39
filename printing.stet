// How alignments and reports print names, which may hold anything.
import unicode

// These take no room, so two names that differ by one would print alike. The joiners U+200C and
// U+200D aren't among them, since real words need those.
fn is_invisible(c: Char) -> Bool {
  c is '\u{ad}' | '\u{61c}' | '\u{200b}' | '\u{200e}' | '\u{200f}' | '\u{2060}' | '\u{feff}'
}

// Replaces each control character, and each invisible one, with U+FFFD.
pub fn visible(text: Str) -> Text {
  var shown = ""
  for c in text.chars {
    shown.push_char(if c.is_unsafe_to_print() or is_invisible(c) { '\u{fffd}' } else { c })
  }

  shown
}

// Lines up rows in columns. The cells are made visible first, since that changes their widths.
pub fn in_columns(rows: [List<Text>], alignments: [unicode.Align]) -> Text {
  unicode.format_table(rows.map(row => row.map(cell => visible(cell))), alignments)
}
