fn lines(letters: Str) -> List<Line> {
  letters.bytes.map(letter => Line { kind: :note, text: "{Char(letter)}" })
}

table sign(mark: Mark) -> Str {
  :same   => ""
  :added  => "+"
  :struck => "-"
}

fn flags(before: Str, after: Str) -> Text {
  compare(lines(before), lines(after)).map(it => "{sign(it.mark)}{it.line.text}").join(" ")
}

test "only the lines that changed are flagged" {
  expect flags("abc", "abc") == "a b c"
  expect flags("abc", "axc") == "a -b +x c"
  expect flags("abc", "xabcy") == "+x a b c +y"
  expect flags("abc", "b") == "-a b -c"
}

test "so is a line that was only moved or repeated" {
  expect flags("abcd", "bcda") == "-a b c d +a"
  expect flags("abcd", "dabc") == "+d a b c -d"
  expect flags("aab", "ab") == "a -a b"
}
