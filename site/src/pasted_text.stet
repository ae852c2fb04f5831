// What the rules for a pasted name and a pasted phone both look for.
import unicode

pub fn is_email(word: Str) -> Bool { word.has('@') }

pub fn is_plus(c: Char) -> Bool { c is '+' | '＋' }

// Digits of any script count.
pub fn digit_count(text: Str) -> Int { text.chars.list().count(unicode.is_digit) }
