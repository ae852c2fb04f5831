// Splits a pasted list into rows and columns. It isn't read as CSV, since one list can mix tabs,
// commas and semicolons, and a stray quote mustn't swallow the lines after it.

// `text` is the row as it was pasted, which is several lines if a cell in quotes is.
pub data Row { text: Text, columns: List<Text> }

const separators = ascii_set("\t,;\n")
const spaces = ascii_set(" ")

pub fn read(pasted: Str) -> List<Row> {
  list = pasted.lines().join("\n")
  var rows = List<Row>(), columns = List<Text>(), row_start = 0, at = 0
  while at <= list.size {
    (column, size) = quoted_column(list[at..]) else plain_column(list[at..])
    columns.push(column)
    end = at + size
    at = end + 1
    if end == list.size or list[end] == '\n' {
      rows.push(Row { text: list[row_start..end], columns: replace(edit columns, []) })
      row_start = at
    }
  }

  rows.filter(it => not it.text.is_blank())
}

// This and the next give the column that `text` starts with, and how many bytes it takes up.
fn plain_column(text: Str) -> (Text, Int) {
  size = text.bytes.find_in(separators) else text.size
  (text[..size], size)
}

// A spreadsheet's quotes go around a whole cell, and it doubles any that are inside.
fn quoted_column(text: Str) -> (Text, Int)? {
  var rest = try text[text.bytes.skip(0, spaces)..].strip_prefix(`"`), cell = ""
  loop {
    (inside, some(after)) = rest.cut('"') else return none
    cell.add(inside)
    if after.strip_prefix(`"`) is some(more) {
      cell.push('"')
      rest = more
    } else {
      (spare, size) = plain_column(after)
      return if spare.is_blank() { (cell, text.size - after.size + size) } else { none }
    }
  }
}
