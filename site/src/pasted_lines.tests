test "rows are read, without the heading and the blank ones" {
  organ = Restriction { amount: 400, purpose: "Organ" }
  expect read("Line\tAmount\nMusic\t$1,000.50\t400\tOrgan\tChoir\n\n Youth \t500\t$0.00\n") == [
    Details { name: "Music", note: "Choir", amount: 1_000.50, restriction: organ },
    Details { name: "Youth", note: "", amount: 500, restriction: none },
  ]
}

test "a row that's in doubt is named, and nothing is guessed" {
  row = each(
    "Music",
    "Music\t1O0",
    "\t100",
    "Music\t-5",
    "Total\t100",
    "Music\t100\t50",
    "Music\t100\t\tOrgan",
    "Music\t100\tall",
    "Music\t100\t101\tOrgan",
    "Total expenses\t100",
    "Music\t1.200",
    "Music\t1.23E+05",
    "Music\t100\t\t\t\t40\tOrgan",
  )
  expect read("Youth\t500\n{row}") fails bad and bad.message.starts_with("Row 2 ")
}

type Piece = zero | one | three_zeros | comma | point | exponent

table Piece.text(self) -> Str {
  :zero        => "0"
  :one         => "1"
  :three_zeros => "000"
  :comma       => ","
  :point       => "."
  :exponent    => "e"
}

// The ways that a spreadsheet shows an amount in full.
fn spellings(amount: Amount) -> List<Text> {
  (whole, cents) = (amount.units / 100, amount.units % 100)
  var endings: List<Text> = [".{cents.zero_pad(2)}"]
  if cents % 10 == 0 { endings.push(".{cents / 10}") }
  if cents == 0 { endings.push("") }
  endings.flat_map(ending => ["{whole}{ending}", "{whole.with_commas()}{ending}"])
}

test "a figure is read only if it's a plain way of writing its amount" (pieces: List<Piece>) {
  figure = pieces.map(piece => piece.text()).join("")
  found = read("Music\t{figure}") catch _ { return }
  expect spellings(found[0].amount).has(figure)
}

test "each plain way of writing an amount is read" (amount: Amount) {
  for figure in spellings(amount) {
    expect read("Music\t{each("", "$")}{figure}")[0].amount == amount
  }
}

test "no cell of a row is dropped" {
  var cells: List<Text> = ["Music", "100"]
  cells.grow_by(each(0..7), "")
  cells.push("Organ")
  found = read(cells.join("\t")) catch _ { return }
  expect found[0].note == "Organ"
}

test "a row is taken for a total if its name begins or ends with that word" {
  word = each("Total", "TOTALS", "Subtotal", "sub-total")
  name = each("{word}", "{word}:", "{word}\u{a0}expenses", "Worship {word}", "Staff ({word})")
  expect read("{name}\t100") fails bad and bad.message.contains("is a total")
  expect read("{each("Teetotal society", "Totally Kids")}\t100").size == 1
}

// ## Quotation marks

fn quote_is_refused(text: Str, row: Int) -> Bool {
  _ = read(text) catch bad {
    return bad.message.starts_with("Row {row} has a quotation mark")
  }

  false
}

// `mark` goes in the last cell of the two middle rows.
fn bequests(mark: Str) -> Text {
  "Bells\t1000\t400\tSmith bequest\nChoir\t500\t200\t{mark}\nOrgan\t300\t100\t{mark}\nCamp\t700"
}

test "ditto marks are refused, and the same rows are read once they're written out" {
  expect quote_is_refused(bequests(each("\"", "Smith bequest\t\"")), 2)
  found = read(bequests("Smith bequest"))
  expect found.map(it => (it.name[..], it.amount, it.restriction?.amount else 0))
    == [("Bells", 1_000, 400), ("Choir", 500, 200), ("Organ", 300, 100), ("Camp", 700, 0)]
}

test "a quoted note of several lines is read, even if another row has an inch mark" {
  expect read("Bells\t1000\t\t\t\"Two\nlines\"\nCamp\t700\t\t\t12\" tents") == [
    Details { name: "Bells", note: "Two\nlines", amount: 1_000, restriction: none },
    Details { name: "Camp", note: "12\" tents", amount: 700, restriction: none },
  ]
}

test "a quoted note may not run on into other rows" {
  expect quote_is_refused("Bells\t1000\t\t\t\"Big bells\nChoir\t500\nCamp\t700\t\t\t12\"", 1)
  expect quote_is_refused("Bells\t1000\t400\t\"Smith bequest\nPipes 12\"\t500", 1)
}

test "a tab is refused in quotation marks, even in a row that would be skipped" {
  expect quote_is_refused(each("Line\tAmount\t\"\nBells\t100\t\"", "\"\t\"\nBells\t100"), 1)
}

type Quoting = plain | alone | in_front | behind | inside | around

table Quoting.of(self, words: Str) -> Text {
  :plain    | _ => "{words}"
  :alone    | _ => "\""
  :in_front | _ => "\"{words}"
  :behind   | _ => "{words}\""
  :inside   | _ => "12\" {words}"
  :around   | _ => "\"{words}\""
}

// A row as someone might type it. Without a purpose or a note, it has only two cells.
data Typed { name: Quoting, purpose: Quoting?, note: Quoting? }

fn Typed.text(self, amount: Int) -> Text {
  var cells: List<Text> = [@name.of("Bells"), "{amount}"]
  if @purpose is some(purpose) { cells += ["1", purpose.of("Bequest")] }
  if @note is some(note) {
    cells.grow_by(4 - cells.size, "")
    cells.push(note.of("Brass"))
  }

  cells.join("\t")
}

fn expect_all_or_none(rows: [Typed]) {
  text = List.filled_by(rows.size, i => rows[i].text(i + 1)).join("\n")
  found = read(text) catch _ {
    // Only a mark at the start of a cell can be taken to quote it.
    expect text.starts_with("\"") or text.contains("\t\"") or text.contains("\n\"")
    return
  }

  expect found.map(it => it.amount.units) == List.filled_by(rows.size, i => (i + 1) * 100)
  expect found.map(it => it.restriction is none) == rows.map(it => it.purpose is none)
}

test "wherever two rows have quotation marks, each row is a line of its own or none is" {
  ends: List<Quoting?> = [none, :plain, :alone, :in_front, :behind]
  first = Typed {
    name: each(Quoting.plain, Quoting.in_front),
    purpose: each(ends),
    note: each(ends),
  }

  between = List.filled(each(0, 1), Typed { name: :plain, purpose: none, note: none })
  for name in Quoting.all {
    for purpose in ends {
      for note in ends {
        expect_all_or_none([first] + between + [Typed { name, purpose, note }])
      }
    }
  }
}

test "notes of several lines are read among any others" (have_two_lines: List<Bool>) {
  other = each("Tents", "12\" tents", "12\"", "\"Big\" tents")
  notes = have_two_lines.map(has_two => if has_two { "\"Two\n\"\"long\"\" lines\"" } else { other })
  found = read(notes.map(note => "Bells\t1\t\t\t{note}").join("\n"))
  expect found.map(it => it.note[..])
    == have_two_lines.map(has_two => if has_two { "Two\n\"long\" lines" } else { other })
}

test "a name of several lines is read, though an amount follows it" {
  expect read("\"Bells and\nwhistles\"\t1000").map(it => it.name[..]) == ["Bells and\nwhistles"]
}
