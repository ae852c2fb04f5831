// Picks the phones out of a pasted column, and leaves everything else, which may be private.
import unicode

const least_digits = 7
const extension_words = ["x", "ext", "extn", "extension"]

const months = [
  "january", "february", "march", "april", "may", "june", "july", "august", "september", "october",
  "november", "december",
]

pub fn find_all(column: Str) -> List<Text> {
  column.lines().flat_map(line => phones_in(without_other_figures(unicode.words(line))))
}

pub fn can_start_number(c: Char) -> Bool {
  unicode.is_digit(c) or is_plus(c) or unicode.category(c) == :open_punctuation
}

fn is_plus(c: Char) -> Bool { c is '+' | '＋' }

pub fn digit_count(text: Str) -> Int { text.chars.list().count(unicode.is_digit) }

pub fn is_email(word: Str) -> Bool { word.has('@') }

// A phone can have spaces in it, so figures that stand beside one would be read as part of it.
// Each is replaced by a semicolon, which ends a number.
fn without_other_figures(words: [Str]) -> Text {
  var kept = List<Text>(), rest = words
  while rest.first() is some(word) {
    if starts_with_spelled_date(rest) {
      kept.push(";")
      rest = rest[3..]
    } else {
      kept.push(if is_email(word) or is_ordinal_or_time(word) { ";" } else { without_dates(word) })
      rest = rest[1..]
    }
  }

  kept.join(" ")
}

fn phones_in(line: Str) -> List<Text> {
  var phones = List<Text>(), rest = line
  while rest.chars.next() is some(first) {
    number = leading_number(rest)
    after = rest[number.size..]
    if digit_count(number) >= least_digits and not is_date(number) {
      extension = leading_extension(after) else ""
      phones.push(number + extension)
      rest = after[extension.size..]
    } else {
      rest = if number == "" { rest[first.utf8_size()..] } else { after }
    }
  }

  phones
}

// A number ends at a digit or a closing bracket, and has none that's left open.
fn leading_number(text: Str) -> Str {
  var end = 0, depth = 0
  for (at, c) in unicode.char_indices(text) {
    match unicode.category(c) {
      :open_punctuation => depth += 1
      :close_punctuation if depth > 0 => depth -= 1
      :decimal_number => {}
      _ if is_plus(c) => continue
      :space_separator | :dash_punctuation | :format if at > 0 => continue
      _ if at > 0 and c is '.' | '/' | '#' | '·' | '−' => continue
      else => break
    }

    if depth == 0 { end = at + c.utf8_size() }
  }

  text[..end]
}

// Such as " ext 4", "x4" or " (Ext. 4)".
fn leading_extension(text: Str) -> Str? {
  (gap, from_word) = unicode.split_prefix_where(text, c => c is ' ' | ',' | '-' | '(')
  (word, after_word) = unicode.split_prefix_where(from_word, unicode.is_letter)
  (_, from_digits) = unicode.split_prefix_where(after_word, c => c is ' ' | '.' | ':' | '#')
  (digits, after) = unicode.split_prefix_where(from_digits, unicode.is_digit)
  if digits == "" or not extension_words.has(word.lower_ascii()) { return none }
  rest = if gap.has('(') { try after.strip_prefix(")") } else { after }
  text[..text.size - rest.size]
}

// Such as "1st", "9am" or "14:30".
fn is_ordinal_or_time(word: Str) -> Bool {
  (digits, rest) = unicode.split_prefix_where(word, unicode.is_digit)
  has_minutes = rest.bytes is [':', '0'..='9', ..]
  digits.char_count() is 1 | 2
    and (has_minutes or rest.lower_ascii() is "st" | "nd" | "rd" | "th" | "am" | "pm")
}

// Such as "3 May 1984" or "May 3rd, 1984".
fn starts_with_spelled_date(words: [Str]) -> Bool {
  [one, two, three, ..] = words else return false
  (is_month_name(one) or is_month_name(two)) and is_date("{one} {two} {three}")
}

// A date may have a label stuck to it, or be joined by a dash to another date or to a phone.
fn without_dates(word: Str) -> Text {
  var kept = Text(word)
  for part in [word] + unicode.split_where(word, c => unicode.category(c) == :dash_punctuation) {
    figures = unicode.trim_where(part, c => not unicode.is_digit(c))
    if is_date(figures) { kept = kept.replace(figures, ";") }
  }

  kept
}

// An unusual or short year needs slashes, since part of a phone can be written as 12-10-19.
fn is_date(text: Str) -> Bool {
  [one, two, three] = parts_of(text) else return false
  if is_year(one) { return is_month(two) and is_day(three) }
  (is_year(three) or (three.char_count() is 2 | 4 and text.bytes.count(it => it == '/') == 2))
    and ((is_day(one) and is_month(two)) or (is_month(one) and is_day(two)))
}

fn parts_of(text: Str) -> List<Str> {
  unicode.split_where(text, c => not unicode.is_word_char(c)).filter(it => it != "")
}

fn is_year(part: Str) -> Bool { value_of(part, most_digits: 4) is some(1900..=2099) }

fn is_day(part: Str) -> Bool {
  value_of(unicode.trim_where(part, unicode.is_letter), most_digits: 2) is some(1..=31)
}

fn is_month(part: Str) -> Bool {
  value_of(part, most_digits: 2) is some(1..=12) or is_month_name(part)
}

fn is_month_name(word: Str) -> Bool {
  name = unicode.trim_where(word, c => not unicode.is_letter(c)).lower_ascii()
  name.size >= 3 and months.any(month => month.starts_with(name))
}

fn value_of(digits: Str, most_digits: Int) -> Int? {
  if digits.char_count() > most_digits { return none }
  var value = 0
  for c in digits.chars { value = value * 10 + try unicode.digit_value(c) }
  value
}
