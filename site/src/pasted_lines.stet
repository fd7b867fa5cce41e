// Reads the rows that a treasurer has copied from a spreadsheet. The columns are the name, the
// amount, the restricted amount, its purpose and a note, and the last three may be left out.
import unicode
import ../../share/disguises
import ../../share/money { Amount, Sum, read_dollars }
import ../../src/lines { Details }
import ../../src/rows { Prose, Restriction, Title }
import ./pasted_cells

pub data BadRow { message: Text }

pub fn read(text: Str) -> List<Details> {
  rows = pasted_cells.read(text) catch run_together {
    fail BadRow {
      message: "Row {run_together.row} has a quotation mark that would run several cells together. Take it out, or if it's a ditto mark, write out what it stands for.",
    }
  }

  var found = List<Details>()
  for index, cells in rows {
    if cells.all(it => it.is_blank()) or (index == 0 and is_heading(cells)) { continue }
    found.push(read_row(cells) catch bad {
      fail BadRow { message: "Row {index + 1} {bad.message}" }
    })
  }

  found
}

fn is_heading(cells: [Text]) -> Bool { cell(cells, 1).lower_ascii() == "amount" }

fn cell(cells: [Text], column: Int) -> Text { cells.get(column)?.trim() else "" }

// As in "Total staff", "Worship subtotal" or "Sub-total:".
fn is_total(name: Str) -> Bool {
  lowered = name.lower_ascii().replace("sub-total", "total").replace("subtotal", "total")
  words =
    unicode.split_where(lowered, c => not unicode.is_letter(c)).filter(it => not it.is_empty())
  [words.first(), words.last()].any(word => word is some("total" | "totals"))
}

fn read_row(cells: [Text]) -> Details {
  name = Title.of(cell(cells, 0))
    else fail BadRow { message: "needs a name of up to 80 characters." }
  if disguises.in_name(name) is some(disguise) {
    fail BadRow { message: "has a name with {disguise.wording}, so it could pass for another." }
  }

  if is_total(name) {
    fail BadRow {
      message: "is a total, which would count the money twice. Leave it out, or if it's a real line, add it by itself.",
    }
  }

  if cells.size > 5 and not cells[5..].all(it => it.is_blank()) {
    fail BadRow { message: "has more than five columns." }
  }

  figure = read_dollars(cell(cells, 1))
    else fail BadRow { message: "needs an amount in its second column." }
  amount = Amount.of(figure) else fail BadRow { message: "has an amount that's too large." }
  note = Prose.of(cell(cells, 4)) else fail BadRow { message: "has a note that's too long." }
  Details { name, note, amount, restriction: read_restriction(cells, amount) }
}

// Anything doubtful is refused, since a restriction that was dropped would let its money move.
fn read_restriction(cells: [Text], amount: Amount) -> Restriction? {
  (figure, purpose) = (cell(cells, 2), cell(cells, 3))
  if purpose.is_empty() and (figure.is_empty() or read_dollars(figure) == 0) { return none }
  restricted = Sum.of(read_dollars(figure) else 0)
    else fail BadRow { message: "needs the restricted amount in its third column." }
  if restricted > amount { fail BadRow { message: "restricts more than its amount." } }
  Restriction {
    amount: restricted,
    purpose: Title.of(purpose)
      else fail BadRow { message: "needs the gift's purpose in its fourth column." },
  }
}
