// Knows a date when it sees one in pasted text, so that its figures aren't taken for a phone.
import unicode

const months = [
  "january", "february", "march", "april", "may", "june", "july", "august", "september", "october",
  "november", "december",
]

// A day, a month and a year, in the usual orders. An unusual or short year needs slashes, since
// part of a phone can be written as 12-10-19.
pub fn is_date(text: Str) -> Bool {
  [one, two, three] = parts_of(text) else return false
  if is_year(one) { return is_month(two) and is_day(three) }
  (is_year(three) or (three.char_count() is 2 | 4 and text.bytes.count(it => it == '/') == 2))
    and ((is_day(one) and is_month(two)) or (is_month(one) and is_day(two)))
}

// The stretches of a line that are left once its dates are cut out, along with any words that the
// caller picks. A date that's only figures and spaces stays, as it may be part of a longer number.
pub fn cut_out(line: Str, is_also_cut: fn(Str) -> Bool) -> List<Text> {
  words = unicode.words(line)
  var stretches = List<Text>(), stretch = "", rest = words[..]
  while rest.first() is some(word) {
    is_spelled = starts_with_spelled_date(rest)
    if is_spelled or is_also_cut(word) {
      stretches.push(replace(edit stretch, ""))
    } else {
      for i, piece in around_dates(word) {
        if i > 0 { stretches.push(replace(edit stretch, "")) }
        stretch.add(piece)
      }

      stretch.push(' ')
    }

    rest = rest[if is_spelled { 3 } else { 1 }..]
  }

  stretches.push(stretch)
  stretches
}

// Such as "3 May 1984" or "May 3rd, 1984".
fn starts_with_spelled_date(words: [Str]) -> Bool {
  [one, two, three, ..] = words else return false
  (is_month_name(one) or is_month_name(two)) and is_date("{one} {two} {three}")
}

// The pieces of a word on each side of dates such as "03/05/1984". One may have a label stuck to
// it, or be joined by a dash to another date or to a phone.
fn around_dates(word: Str) -> List<Str> {
  var parts = unicode.split_where(word, c => unicode.category(c) == :dash_punctuation)

  // The dashes may be the date's own, as in "1984-05-03".
  if parts.size > 1 { parts.insert(0, word) }
  var pieces: List<Str> = [word]
  for part in parts {
    figures = unicode.trim_where(part, c => not unicode.is_digit(c))
    if is_date(figures) { pieces = pieces.flat_map(piece => piece.split_text(figures)) }
  }

  pieces
}

fn parts_of(text: Str) -> List<Str> {
  unicode.split_where(text, c => not unicode.is_word_char(c)).filter(it => it != "")
}

fn is_year(part: Str) -> Bool { value_of(part, most_digits: 4) is some(1900..=2099) }

fn is_day(part: Str) -> Bool {
  value_of(unicode.trim_where(part, unicode.is_letter), most_digits: 2) is some(1..=31)
}

fn is_month(part: Str) -> Bool {
  value_of(part, most_digits: 2) is some(1..=12) or is_month_name(part)
}

fn is_month_name(word: Str) -> Bool {
  name = unicode.trim_where(word, c => not unicode.is_letter(c)).lower_ascii()
  name.size >= 3 and months.any(month => month.starts_with(name))
}

fn value_of(digits: Str, most_digits: Int) -> Int? {
  if digits.char_count() > most_digits { return none }
  var value = 0
  for c in digits.chars { value = value * 10 + try unicode.digit_value(c) }
  value
}
