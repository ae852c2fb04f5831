// Picks the phones out of a pasted column, and leaves everything else, which may be private.
import unicode
import ./dates
import ./pasted_text { digit_count, is_email, is_plus }

const least_digits = 7
const extension_words = ["x", "ext", "extn", "extension"]

// A phone can have spaces in it, so the figures of a date, a time or an email address would be read
// as part of one that they stand beside. Phones are looked for only in the stretches between those.
pub fn find_all(column: Str) -> List<Text> {
  column.lines().flat_map(line => dates.cut_out(line, has_other_figures)).flat_map(phones_in)
}

fn has_other_figures(word: Str) -> Bool { is_email(word) or is_ordinal_or_time(word) }

fn phones_in(stretch: Str) -> List<Text> {
  var phones = List<Text>(), rest = stretch
  while rest.chars.next() is some(first) {
    number = leading_number(rest)
    after = rest[number.size..]
    if is_phone(number) {
      extension = leading_extension(after) else ""
      phones.push(number + extension)
      rest = after[extension.size..]
    } else {
      rest = if number == "" { rest[first.utf8_size()..] } else { after }
    }
  }

  phones
}

// A date such as "03 05 1984" can only be known once its number has been read to the end, since
// the same figures can be part of a phone, as in "+45 20 12 1984".
fn is_phone(number: Str) -> Bool {
  digit_count(number) >= least_digits and not dates.is_date(number)
}

// A number ends at a digit or a closing bracket, and has none that's left open.
fn leading_number(text: Str) -> Str {
  var end = 0, depth = 0
  for (at, c) in unicode.char_indices(text) {
    match unicode.category(c) {
      :open_punctuation => depth += 1
      :close_punctuation if depth > 0 => depth -= 1
      :decimal_number => {}
      _ if is_plus(c) => continue
      :space_separator | :dash_punctuation | :format if at > 0 => continue
      _ if at > 0 and c is '.' | '/' | '#' | '·' | '−' => continue
      else => break
    }

    if depth == 0 { end = at + c.utf8_size() }
  }

  text[..end]
}

// Such as " ext 4", "x4" or " (Ext. 4)".
fn leading_extension(text: Str) -> Str? {
  (gap, from_word) = unicode.split_prefix_where(text, c => c is ' ' | ',' | '-' | '(')
  (word, after_word) = unicode.split_prefix_where(from_word, unicode.is_letter)
  (_, from_digits) = unicode.split_prefix_where(after_word, c => c is ' ' | '.' | ':' | '#')
  (digits, after) = unicode.split_prefix_where(from_digits, unicode.is_digit)
  if digits == "" or not extension_words.has(word.lower_ascii()) { return none }
  rest = if gap.has('(') { try after.strip_prefix(")") } else { after }
  text[..text.size - rest.size]
}

// Such as "1st", "9am" or "14:30".
fn is_ordinal_or_time(word: Str) -> Bool {
  (digits, rest) = unicode.split_prefix_where(word, unicode.is_digit)
  has_minutes = rest.bytes is [':', '0'..='9', ..]
  digits.char_count() is 1 | 2
    and (has_minutes or rest.lower_ascii() is "st" | "nd" | "rd" | "th" | "am" | "pm")
}
