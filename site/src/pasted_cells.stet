// Splits pasted text into rows of cells.
import extra/data_table/clipboard_text

// `clipboard_text` is given one cell at a time. Given more, it ignores every quotation mark if one
// is stray, as in `12" tents`, which would break up a note of several lines elsewhere.
pub fn read(text: Str) -> List<List<Text>> {
  rows = as_typed(text.replace("\r\n", "\n"))

  // A spreadsheet that leaves a stray mark adds its own only around a cell of several lines.
  has_stray = rows.any(row => row.any(cell => cell.has('"') and quoted_size(cell) is none))
  rows.map(row => {
    row.map(cell => {
      if has_stray and not cell.has('\n') {
        copy cell
      } else {
        copy clipboard_text.read(cell)[0][0]
      }
    })
  })
}

const cell_ends = ascii_set("\t\n")

// Each cell keeps its quotation marks.
fn as_typed(text: Str) -> List<List<Text>> {
  var rows = List<List<Text>>(), row = List<Text>(), start = 0
  while start <= text.size {
    rest = text[start..]
    size = quoted_size(rest) else rest.bytes.find_in(cell_ends) else rest.size
    row.push(rest[..size])
    if size == rest.size or rest[size] == '\n' { rows.push(replace(edit row, [])) }
    start += size + 1
  }

  rows
}

// The size of the first cell, if it's in quotation marks and has any others doubled.
fn quoted_size(text: Str) -> Int? {
  if not text.starts_with("\"") { return none }
  var size = 1
  loop {
    size += (try text.bytes[size..].find('"')) + 1
    if size == text.size or cell_ends.has(text[size]) { return size }
    if text[size] != '"' { return none }
    size += 1
  }
}

test "what a spreadsheet writes is read back" (first: Text, second: Text, third: Text) {
  rows: List<List<Text>> =
    [[first, second], [third, "12\" tents"]].map(row => row.map(it => it.replace("\r", "")))
  expect read(clipboard_text.write(rows))[..2] == rows
}

expect read("\"Big\"\t\"12\"\" tents\"") == [["Big", "12\" tents"]]
expect read("\"Big\"\t12\" tents") == [["\"Big\"", "12\" tents"]]
