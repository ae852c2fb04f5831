fn lines(letters: Str) -> List<Line> {
  letters.bytes.map(letter => Line { kind: :note, text: "{Char(letter)}" })
}

table sign(mark: Mark) -> Str {
  :same   => ""
  :added  => "+"
  :struck => "-"
}

fn flags(before: Str, after: Str) -> Text {
  compare(lines(before), lines(after)).map(it => "{sign(it.mark)}{it.line.text}").join(" ")
}

test "only the lines that changed are flagged" {
  expect flags("abc", "abc") == "a b c"
  expect flags("abc", "axc") == "a -b +x c"
  expect flags("abc", "xabcy") == "+x a b c +y"
  expect flags("abc", "b") == "-a b -c"
}

test "so is a line that was only moved or repeated" {
  expect flags("abcd", "bcda") == "-a b c d +a"
  expect flags("abcd", "dabc") == "+d a b c -d"
  expect flags("aab", "ab") == "a -a b"
}

test "a line that's moved past others doesn't flag them, when some were deleted too" {
  expect flags("axybc", "bca") == "-a -x -y b c +a"
}

type Letter = a | b | c | d
type Word = List<Letter> where it.size <= 7

// Tries every way of lining the two up.
fn fewest_flags(before: [Letter], after: [Letter]) -> Int {
  if before.is_empty() or after.is_empty() { return before.size + after.size }
  flagging = 1 + min(fewest_flags(before[1..], after), fewest_flags(before, after[1..]))
  if before[0] == after[0] {
    min(flagging, fewest_flags(before[1..], after[1..]))
  } else {
    flagging
  }
}

fn spelled(word: [Letter]) -> List<Line> { word.map(it => Line { kind: :note, text: it.name }) }

test "no more lines are flagged than need be" (before: Word, after: Word) {
  marked = compare(spelled(before), spelled(after))
  expect marked.count(it => it.mark != :same) == fewest_flags(before, after)
}
