// Finds all of one budget's rows, and no other's. Each function takes just its own table, so that a
// proof knows that a change to another table leaves its answer alone.
import server/private_rows { Private }
import server/store { Table }
import ./rows { Amendment, Ballot, Line, Remark }
import ./state { Amendments }

pub fn lines(saved: Table<(Text, Text), Line>, budget_id: Str) -> Map<Text, Line> {
  claim every id: Text { result.get(id) == saved.row((budget_id, id)) }

  Map.of(saved.all().under(budget_id).to_list(), ((key, line)) => (key.1, line))
}

pub fn standing_amendments(saved: Amendments, budget_id: Str) -> Map<Int, Amendment> {
  claim every number: Int {
    if saved.row((budget_id, number)) is some(row) { row.is_withdrawn or result.has(number) }
  }

  claim every number, amendment in result {
    saved.row((budget_id, number)) == amendment and not amendment.is_withdrawn
  }

  claim result.size <= saved.count_under(budget_id)

  amendments(saved, budget_id).filter((_, amendment) => not amendment.is_withdrawn)
}

fn amendments(saved: Amendments, budget_id: Str) -> Map<Int, Amendment> {
  claim every number: Int { result.get(number) == saved.row((budget_id, number)) }
  claim result.size <= saved.count_under(budget_id)

  Map.of(saved.all().under(budget_id).to_list(), ((key, row)) => (key.1, row))
}

pub fn author_ids(saved: Table<(Text, Int, Text), Remark>, budget_id: Str) -> List<Text> {
  claim every key: (Text, Int, Text) {
    if key.0 == budget_id and saved.row(key) is not none { result.has(key.2) }
  }

  saved.all().under(budget_id).keys().map(key => key.2)
}

pub fn ballots(
  saved: Table<(Text, Text), Private<Ballot>>,
  budget_id: Str,
) -> List<Private<Ballot>> {
  claim result.size == saved.count_under(budget_id)
  claim every voter_id: Text {
    if saved.row((budget_id, voter_id)) is some(stored) { result.has(stored) }
  }

  claim every stored in result {
    any (key, row) in saved.entries() { key.0 == budget_id and row == stored }
  }

  saved.all().under(budget_id).values()
}
