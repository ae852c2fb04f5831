// Brings typed or pasted text to the one form that goes on a slip.
import unicode

// What doesn't show on paper mustn't count as a change of wording, such as spare spaces, or whether
// an accent is a character of its own.
pub fn tidy(text: Str) -> Text {
  // Sending all text through unicode made slips at least 40% slower to write.
  if text.bytes.is_ascii() { return text.words().list().join(" ") }
  shown = unicode.nfc(unicode.split_where(text, is_line_break_hint).join(""))
  unicode.words(shown).join(" ")
}

// A soft hyphen, a zero-width space or a word joiner.
fn is_line_break_hint(c: Char) -> Bool { c is '\u{ad}' | '\u{200b}' | '\u{2060}' }
