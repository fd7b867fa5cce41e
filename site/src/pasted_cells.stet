// Splits pasted text into rows of cells. All that's decided about quotation marks is here.
import extra/data_table/clipboard_text
import ../../share/money { read_dollars }

// Quotation marks that begin in this row, counting from 1, would join what should be apart.
pub data RunTogether { row: Int }

pub fn read(text: Str) -> List<List<Text>> {
  rows = unquoted_rows(text)
  if rows.find_where(cells => runs_together(cells)) is some(index) {
    fail RunTogether { row: index + 1 }
  }

  rows
}

// Two marks that weren't meant as a pair, such as ditto marks, make one cell of all that's between
// them. That shows as a tab in the cell, unless they end with the next row's name. Then the cell
// has several lines, and that row's amount follows it.
fn runs_together(cells: [Text]) -> Bool {
  if cells.any(cell => cell.has('\t')) { return true }

  // The first cell is a name, so an amount should follow it, however many lines it has.
  for column in 1..cells.size - 1 {
    if cells[column].has('\n') and read_dollars(cells[column + 1].trim()) is not none {
      return true
    }
  }

  false
}

// A cell with any quotation marks still in it. `is_quoted` says that they're around it, and that
// any others are doubled.
data RawCell { text: Text, is_quoted: Bool }

// `clipboard_text` is given one cell at a time. Given more, it ignores every quotation mark if one
// is stray, as in `12" tents`, which would break up a note of several lines elsewhere.
fn unquoted_rows(text: Str) -> List<List<Text>> {
  rows = raw_rows(text.replace("\r\n", "\n"))

  // A spreadsheet that leaves a stray mark adds its own only around a cell of several lines. So
  // marks around any other cell were typed, and stay.
  has_stray = rows.any(row => row.any(cell => cell.text.has('"') and not cell.is_quoted))
  rows.map(row => {
    row.map(cell => {
      if has_stray and not cell.text.has('\n') {
        copy cell.text
      } else {
        copy clipboard_text.read(cell.text)[0][0]
      }
    })
  })
}

const cell_ends = ascii_set("\t\n")

fn raw_rows(text: Str) -> List<List<RawCell>> {
  var rows = List<List<RawCell>>(), row = List<RawCell>(), start = 0
  while start <= text.size {
    rest = text[start..]
    quoted = quoted_size(rest)
    size = quoted else rest.bytes.find_in(cell_ends) else rest.size
    row.push(RawCell { text: rest[..size], is_quoted: quoted is not none })
    if size == rest.size or rest[size] == '\n' { rows.push(replace(edit row, [])) }
    start += size + 1
  }

  rows
}

// The size of the first cell, if it's in quotation marks and has any others doubled.
fn quoted_size(text: Str) -> Int? {
  if not text.starts_with("\"") { return none }
  var size = 1
  loop {
    size += (try text.bytes[size..].find('"')) + 1
    if size == text.size or cell_ends.has(text[size]) { return size }
    if text[size] != '"' { return none }
    size += 1
  }
}

test "what a spreadsheet writes is read back" (first: Text, second: Text, third: Text) {
  rows: List<List<Text>> =
    [[first, second], [third, "12\" tents"]].map(row => row.map(it => it.replace("\r", "")))
  expect unquoted_rows(clipboard_text.write(rows))[..2] == rows
}

expect read("\"Big\"\t\"12\"\" tents\"") == [["Big", "12\" tents"]]
expect read("\"Big\"\t12\" tents") == [["\"Big\"", "12\" tents"]]
