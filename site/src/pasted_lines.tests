test "rows are read, without the heading and the blank ones" {
  organ = Restriction { amount: 400, purpose: "Organ" }
  expect read("Line\tAmount\nMusic\t$1,000.50\t400\tOrgan\tChoir\n\n Youth \t500\t$0.00\n") == [
    Details { name: "Music", note: "Choir", amount: 1_000.50, restriction: organ },
    Details { name: "Youth", note: "", amount: 500, restriction: none },
  ]
}

test "a row that's in doubt is named, and nothing is guessed" {
  row = each(
    "Music",
    "Music\t1O0",
    "\t100",
    "Music\t-5",
    "Total\t100",
    "Music\t100\t50",
    "Music\t100\t\tOrgan",
    "Music\t100\tall",
    "Music\t100\t101\tOrgan",
    "Total expenses\t100",
    "Music\t1.200",
    "Music\t1.23E+05",
    "Music\t100\t\t\t\t40\tOrgan",
  )
  expect read("Youth\t500\n{row}") fails bad and bad.message.starts_with("Row 2 ")
}
