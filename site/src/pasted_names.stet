// Picks the name out of a pasted row.
import unicode
import ./pasted_text { digit_count, is_email, is_plus }
import ./typed_text { tidy }

const long_number_digits = 4

// It's none if the row has no name before its first long number.
pub fn find(columns: [Text], has_phone: Bool) -> Text? {
  for i, column in columns {
    text = between_emails(column).filter(it => it != "").join(" ")
    if not may_come_before_name(text) { return read(text, columns.get(i + 1) else "") }

    // This may be where the name is missing, and with no phone, what follows may be just a note.
    if column.is_blank() and not has_phone { return none }
  }

  none
}

// Such as a row number of up to three digits, or a column that had only an email address.
fn may_come_before_name(text: Str) -> Bool { not has_letter(text) and not has_long_number(text) }

fn read(column: Str, next_column: Str) -> Text? {
  name = before_long_number(column)
  if not has_letter(name) { return none }
  full_name: Text = if is_single_word(column) { "{name} {surname_in(next_column)}" } else { name }
  tidy(unicode.split_suffix_where(full_name, is_divider).0)
}

fn is_single_word(column: Str) -> Bool { not column.has(' ') and not has_long_number(column) }

// The words that start the column, up to an email address or anything that isn't a word.
fn surname_in(column: Str) -> Text {
  words = unicode.words(before_long_number(between_emails(column)[0]))
  end = words.find_where(word => not has_letter(word) or digit_count(word) > 0)
  words[..(end else words.size)].join(" ")
}

// What may stand between a name and its phone. The last are the direction marks that a contacts app
// starts a phone with. Those that end a direction belong to the name.
fn is_divider(c: Char) -> Bool {
  unicode.category(c) is :dash_punctuation | :math_symbol | :space_separator
    or c is ':' | '：' | ',' | ';' | '/' | '•'
    or c is '\u{200e}' | '\u{200f}' | '\u{202a}' | '\u{202d}' | '\u{2066}' | '\u{2068}'
}

// The text before, between and after a column's email addresses, with one space between words.
fn between_emails(column: Str) -> List<Text> {
  var runs = List<Text>(), run = List<Str>()
  for word in unicode.words(column) {
    if is_email(word) { runs.push(replace(edit run, []).join(" ")) } else { run.push(word) }
  }

  runs.push(run.join(" "))
  runs
}

fn has_long_number(text: Str) -> Bool { long_number_start(text) is not none }

fn before_long_number(text: Str) -> Str { text[..(long_number_start(text) else text.size)] }

// A long number has four digits before any letter, which a number or a bracket in a name doesn't.
fn long_number_start(text: Str) -> Int? {
  for (at, c) in unicode.char_indices(text) {
    if not can_start_number(c) { continue }
    if digit_count(before_letters(text[at..])) >= long_number_digits { return at }
  }

  none
}

fn can_start_number(c: Char) -> Bool {
  unicode.is_digit(c) or is_plus(c) or unicode.category(c) == :open_punctuation
}

fn has_letter(text: Str) -> Bool { before_letters(text).size < text.size }

fn before_letters(text: Str) -> Str {
  unicode.split_prefix_where(text, c => not unicode.is_letter(c)).0
}
