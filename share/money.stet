// Sums of money, which are exact to the cent.

pub type Usd = Decimal(2)

// The upper limit is far above any church's budget, and keeps totals from overflowing.
pub type Amount = Usd where 0 <= it <= 1_000_000_000, "Enter an amount from $0 to $1,000,000,000."

pub type Sum = Usd where 0 < it <= 1_000_000_000, "Enter a sum from $0.01 to $1,000,000,000."

// For a column of figures, as in "$1,200.00".
pub fn with_cents(amount: Usd) -> Text {
  sign = if amount < 0 { "−" } else { "" }
  cents = amount.units.abs()
  "{sign}${(cents / 100).with_commas()}.{(cents % 100).zero_pad(2)}"
}

// For a sentence, as in "$1,200" or "$1,200.50".
pub fn dollars(amount: Usd) -> Text {
  figure = with_cents(amount)
  Text(figure.strip_suffix(".00") else figure)
}

// For a change to a figure, as in "+$20.00".
pub fn signed(change: Usd) -> Text {
  if change > 0 { "+{with_cents(change)}" } else { with_cents(change) }
}

// Reads an amount as a spreadsheet shows it, such as "$1,200.50". A comma has to mark thousands
// and a point cents, since elsewhere "12,50" is twelve and a half, and "1.200" is twelve hundred.
pub fn read_dollars(text: Str) -> Usd? {
  figure = (text.strip_prefix("$") else text).trim()
  (whole, cents) = figure.cut('.')
  number = try whole.replace(",", "").parse_digits(10)
  if whole != "{number}" and whole != number.with_commas() { return none }
  if cents is some(digits) and (digits.size > 2 or digits.parse_digits(10) is none) { return none }
  Usd.read("{number}.{cents else "0"}")
}

expect read_dollars("$1,200.5") == 1_200.50 and read_dollars("$ 7") == 7
expect read_dollars(each("", "12,50", "-5", "1.005", "1.200,50", "(40)")) is none
expect with_cents(0) == "$0.00" and with_cents(1_234_567.05) == "$1,234,567.05"
expect with_cents(-0.5) == "−$0.50"
expect dollars(1_200) == "$1,200" and dollars(1_200.5) == "$1,200.50"
