fn columns(pasted: Str) -> List<List<Text>> { read(pasted).map(it => it.columns) }

test "a cell in quotes is one column, whatever is in it" {
  row = "Di\t\"asthma;\n\n\"\"mild\"\",\tsays GP\" , b"
  expect read("{row}\nEve") == [
    Row { text: row, columns: ["Di", "asthma;\n\n\"mild\",\tsays GP", " b"] },
    Row { text: "Eve", columns: ["Eve"] },
  ]
}

test "quotes that aren't around a whole cell are ordinary text, and join no lines" {
  expect columns("\"Bob\" Ray\t5\" tall\nAnn\t\"unclosed\nDi\t\"a\nb\"")
    == [[`"Bob" Ray`, `5" tall`], ["Ann", `"unclosed`], ["Di", "a\nb"]]
}

test "blank lines, a byte order mark and the kind of line ending make no difference" {
  expect columns("\u{feff}a,\r\n \t\r\n\n\"b\"\r\n") == [["a", ""], ["b"]]
  expect read("").is_empty()
}
